// The buttons along the bottom of the window.
import icons { Icon }
import ./commands
import ./hand { Tool }
import ./notices { Notices }
import ./play

table hint(tool: Tool) -> Str {
  :notch => "Press a rim to notch it, or drag to cut a channel. Drag a spring to move it, or tap it for a new color."
  :raise => "Press a rim to build it up. Dam a pool's outlets, and it grows into a lake."
  :look  => "Drag to move around, and scroll or pinch to zoom."
}

pub view Toolbar() {
  <footer>
    <Notices/>
    <p class="hint">{hint(play.hand.tool)}</p>
    <div class="panel row">
      <div class="segmented" role="group" aria-label="Tool">
        for tool in Tool.all {
          <button aria-pressed={play.hand.tool == tool} on.click={play.choose(tool)}>
            match tool {
              :notch => <Icon name={icons.pickaxe}/>
              :raise => <Icon name={icons.brick_wall}/>
              :look => <Icon name={icons.hand}/>
            }
            {tool.label}
          </button>
        }
      </div>
      <IconButton label="Undo" disabled={not play.can_undo} on.click={commands.run(:undo)}>
        <Icon name={icons.undo_2}/>
      </IconButton>
      <IconButton
        label="Streams"
        aria-pressed={play.shows_streams}
        on.click={commands.run(:streams)}
      >
        <Icon name={icons.route}/>
      </IconButton>
      <IconButton label="Pause" aria-pressed={play.pace == :paused} on.click={commands.run(:pause)}>
        <Icon name={icons.pause}/>
      </IconButton>
      <IconButton
        label="Fast forward"
        aria-pressed={play.pace == :fast}
        on.click={commands.run(:hurry)}
      >
        <Icon name={icons.fast_forward}/>
      </IconButton>
      <IconButton label="New hill" on.click={commands.run(:new_hill)}>
        <Icon name={icons.mountain}/>
      </IconButton>
      <IconButton label="Help" on.click={commands.run(:help)}>
        <Icon name={icons.circle_question_mark}/>
      </IconButton>
    </div>
  </footer>
}

view IconButton(label: Str, children: view(), ...button) {
  <button class="ghost icon" aria-label={label} data-tip={label} data-tip-side="top" ...>
    children()
  </button>
}
