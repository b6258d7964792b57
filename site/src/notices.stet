// What the page has to say about the saving of the hill.
import ./play
import ./saves

var tells_of_loss = saves.had_save and not play.world.is_restored

pub view Notices() {
  if @tells_of_loss {
    <div class="alert warning" role="alert">
      <span>"The saved hill couldn't be opened, so the first hill has taken its place."</span>
      <button class="small" on.click={@tells_of_loss = false}>"Dismiss"</button>
    </div>
  }
  if saves.status == :failing {
    <p class="alert warning" role="alert">
      "The hill isn't being saved. The browser's storage may be full or switched off."
    </p>
  } else if saves.status == :superseded {
    <p class="alert warning" role="alert">
      "This hill is no longer saved, because the page has been opened in another tab."
    </p>
  }
}
