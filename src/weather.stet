// The signs that clouds can make, and what the wind does to them.

pub const sky_size = 4

// There are fewer kinds than there are meanings, so a language has to use order or pairs too.
pub type Weather = rain | fog | thunder | snow | sun | hail

pub type Slot = Int where 0 <= it < sky_size

// A finished display, as the clouds made it.
pub type Sky = [Weather; sky_size]

// A finished display, as the villagers see it. A smeared sign is none.
pub type SeenSky = [Weather?; sky_size]

// `gust` is the slot that the wind hits, if it blows at all.
pub fn smear(sky: Sky, gust: Slot?) -> SeenSky {
  // Every sign arrives as it was made, but for the one that the wind hits.
  claim every slot in 0..sky_size {
    if gust == slot { result[slot] is none } else { result[slot] == sky[slot] }
  }

  claim result.count(sign => sign is none) <= 1

  var seen: SeenSky = [sky[0], sky[1], sky[2], sky[3]]
  if gust is some(slot) { seen[slot] = none }
  seen
}

expect smear([:rain, :fog, :sun, :sun], none) == [:rain, :fog, :sun, :sun]
expect smear([:rain, :fog, :sun, :sun], 1) == [:rain, none, :sun, :sun]
