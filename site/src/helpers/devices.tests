// Makes the same presses by the mouse, a finger and the crosshair.
import test_tabs { BrowserTab, css }
import ./landmarks { Spot }

pub type Device = mouse | finger | keys

// `aim` is where the crosshair is, which begins at the middle of the window.
pub data Pointer { tab: BrowserTab, device: Device, aim: Spot }

pub fn Pointer.press_at(edit self, spot: Spot) {
  if @device == :finger { return @tab.finger_down(css("canvas"), spot.0, spot.1) }
  @move_to(spot)
  if @device == :mouse { @tab.pointer_down() } else { @tab.key_down("space") }
}

pub fn Pointer.move_to(edit self, spot: Spot) {
  (x, y) = spot
  match @device {
    :mouse => @tab.point_at(css("canvas"), x, y)
    :finger => @tab.finger_move(css("canvas"), x, y)
    :keys => {
      if @tab.count(css(".crosshair")) == 0 { @tab.press_in(css("canvas"), "space") }
      while (x - @aim.0).abs() > 4.0 {
        @tab.press_in(css("canvas"), if x < @aim.0 { "shift+left" } else { "shift+right" })
        @aim.0 += if x < @aim.0 { -8.0 } else { 8.0 }
      }

      while (y - @aim.1).abs() > 4.0 {
        @tab.press_in(css("canvas"), if y < @aim.1 { "shift+up" } else { "shift+down" })
        @aim.1 += if y < @aim.1 { -8.0 } else { 8.0 }
      }
    }
  }
}

pub fn Pointer.lift(self) {
  match @device {
    :mouse => @tab.pointer_up()
    :finger => @tab.finger_up()
    :keys => @tab.key_up("space")
  }
}
