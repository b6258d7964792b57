// Water comes in whole drops, and each drop keeps its color for good.
import random { Rng }
import ./counts { too_many }

must only panic explicitly

pub table Dye | label: Str {
  turquoise   | "Turquoise"
  gold        | "Gold"
  rose        | "Rose"
  indigo      | "Indigo"
}

// How many drops there are of each color.
pub data Drops { turquoise: Size = 0, gold: Size = 0, rose: Size = 0, indigo: Size = 0 }

// A save has thousands of these, so it leaves out their names.
pub Drops is StandIn {
  fn stand_in(self) -> (Size, Size, Size, Size) { (@turquoise, @gold, @rose, @indigo) }

  fn from_stand_in(take counts: (Size, Size, Size, Size)) -> Drops? {
    Drops { turquoise: counts.0, gold: counts.1, rose: counts.2, indigo: counts.3 }
  }
}

pub fn Drops.count(self, dye: Dye) -> Size {
  claim result == [@turquoise, @gold, @rose, @indigo][Int(dye)]

  match dye {
    :turquoise => @turquoise
    :gold => @gold
    :rose => @rose
    :indigo => @indigo
  }
}

pub fn Drops.total(self) -> Int {
  claim result == Dye.all.sum(dye => @count(dye))

  @turquoise + @gold + @rose + @indigo
}

pub fn Drops.add(edit self, dye: Dye, amount: Int = 1) {
  require @count(dye) + amount >= 0
  claim every other: Dye {
    @count(other) == old @count(other) + (if other == dye { amount } else { 0 })
  }

  sum = Int(@count(dye)).checked_add(amount) else too_many()
  count = Size.of(sum) else too_many()
  match dye {
    :turquoise => @turquoise = count
    :gold => @gold = count
    :rose => @rose = count
    :indigo => @indigo = count
  }
}

// Takes one drop out, and each is as likely to go as any other.
pub fn Drops.draw(edit self, edit rng: Rng) -> Dye {
  proved require @total() > 0
  claim every dye: Dye {
    @count(dye) == old @count(dye) - (if dye == result { 1 } else { 0 })
  }

  dye = @dye_at(rng.below(@total()))
  @add(dye, amount: -1)
  dye
}

// The color of the drop at this place, if they're all lined up by color.
fn Drops.dye_at(self, place: Int) -> Dye {
  if place < @turquoise { return :turquoise }
  if place < @turquoise + @gold { return :gold }
  if place < @turquoise + @gold + @rose { :rose } else { :indigo }
}
