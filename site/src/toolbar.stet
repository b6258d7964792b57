// The buttons along the bottom of the window.
import icons { Icon }
import ./hand { Tool }
import ./play

table hint(tool: Tool) -> Str {
  :notch => "Press a rim to notch it, or drag to cut a channel. Springs can be dragged too."
  :raise => "Press a rim to build it up. Dam a pool's outlets, and it grows into a lake."
  :look  => "Drag to move around, and scroll or pinch to zoom. Tap a spring to change its color."
}

pub view Toolbar() {
  <footer>
    <p class="hint">{hint(play.hand.tool)}</p>
    <div class="panel row">
      <div class="segmented" role="group" aria-label="Tool">
        for tool in Tool.all {
          <button aria-pressed={play.hand.tool == tool} on.click={play.choose(tool)}>
            match tool {
              :notch => <Icon name={icons.pickaxe}/>
              :raise => <Icon name={icons.brick_wall}/>
              :look => <Icon name={icons.hand}/>
            }
            {tool.label}
          </button>
        }
      </div>
    </div>
  </footer>
}
