// Panoramas with no exceptions, for plans that hold several. Each can be written out as a planner
// would write it, or folded by hand.
import random
import ./by_hand { Item, command, repeated }

// One panorama of a day's plan. Its elevation rises by 5 with each row.
pub data Mosaic {
  rows: Int,
  frames: Int,
  azimuth: Int,
  step: Int,
  elevation: Int,
  exposure: Int,
  first_image: Int = 0,
}

pub fn mosaic(
  rows: Int,
  frames: Int,
  azimuth: Int,
  step: Int,
  elevation: Int,
  exposure: Int,
) -> Mosaic {
  Mosaic { rows, frames, azimuth, step, elevation, exposure }
}

// Numbers the images straight through, from one panorama to the next.
pub fn numbered(mosaics: [Mosaic]) -> List<Mosaic> {
  List.filled_by(mosaics.size, i => {
    Mosaic { ..mosaics[i], first_image: mosaics[..i].sum(each => each.rows * each.frames) }
  })
}

// Its commands, with a line end after each. If it `goes_back`, every second row runs backwards.
pub fn Mosaic.text(
  self,
  has_tilts: Bool = false,
  has_pauses: Bool = false,
  goes_back: Bool = false,
) -> Text {
  var text = ""
  for row in 0..@rows {
    elevation = @elevation + 5 * row
    if has_tilts { text.add("TILT {elevation}\n") }
    for frame in 0..@frames {
      column = if goes_back and row % 2 == 1 { @frames - 1 - frame } else { frame }
      image = @first_image + row * @frames + frame
      text.add("POINT az={@azimuth + column * @step} el={elevation}\n")
      text.add("EXPOSE {@exposure}\nSAVE img_{image.zero_pad(5)}\n")
      if has_pauses { text.add("PAUSE 2\n") }
    }
  }

  text
}

// A loop over its rows. Each has the `lead`, a loop over its frames, and the `trail`.
pub fn Mosaic.nest(self, frame: [Item], lead: [Item] = [], trail: [Item] = []) -> List<Item> {
  repeated(@rows, lead + repeated(@frames, frame) + trail)
}

// The usual frame, and then single commands for making others.
pub fn Mosaic.frame(self) -> List<Item> {
  command("POINT az=1 el=1", [[@azimuth, 0, @step], [@elevation, 5]])
    + @expose()
    + @save()
    + command("PAUSE 1", [[2]])
}

pub fn Mosaic.tilt(self) -> List<Item> { command("TILT 1", [[@elevation, 5]]) }

pub fn Mosaic.turn(self) -> List<Item> { command("TURN 1", [[@azimuth, 0, @step]]) }

pub fn Mosaic.expose(self) -> List<Item> { command("EXPOSE 1", [[@exposure]]) }

pub fn Mosaic.save(self) -> List<Item> { command("SAVE img_00001", [[@first_image, @frames, 1]]) }

// How a plan's panoramas are related. The more they share, the harder it is to see where one ends.
pub type Day = unrelated | one_shape | stepping | adjoining | tiny

pub fn random_day(edit rng: random.Rng, day: Day, count: Size) -> List<Mosaic> {
  var mosaics = List<Mosaic>()
  for _ in 0..count {
    drawn = Mosaic {
      rows: rng.between(2, if day is :unrelated { 8 } else { 4 }),
      frames: match day {
        :unrelated => rng.between(6, 40)
        :one_shape | :stepping | :adjoining => rng.between(6, 10)
        :tiny => rng.between(2, 5)
      },
      azimuth: rng.below(180),
      step: rng.between(1, 12),
      elevation: rng.between(-30, 50),
      exposure: rng.between(20, 400),
    }

    last = mosaics.last() else drawn
    next = match day {
      :unrelated | :tiny => drawn
      :one_shape => Mosaic { ..drawn, rows: last.rows, frames: last.frames }
      :stepping => Mosaic { ..last, rows: drawn.rows, azimuth: last.azimuth + 10 }

      // It lines up with either side of the last one, or carries on from that one's last frame.
      :adjoining => Mosaic {
        ..last,
        rows: drawn.rows,
        frames: drawn.frames,
        azimuth: last.azimuth
          + last.step * [0, last.frames - drawn.frames, last.frames][rng.below(3)],
        elevation: last.elevation + 5 * (last.rows - rng.below(2)),
      }
    }

    mosaics.push(next)
  }

  mosaics
}
