// What a game can earn. The first two are for skill, and the last takes some luck as well.
import json { Json }
import ./album { Album }
import ./pond { Site }

pub table Star | label: Str {
  sharp_eyes   | "No mix-ups"
  sound_guess  | "A plausible guess"
  spot_on      | "Exactly right"
}

pub fn stars_earned(album: Album, population: Int, guess: Int) -> List<Star> {
  // Someone who does everything right gets every star, however misleading the visits were.
  claim if album.splits.is_empty() and album.merges.is_empty() and guess == population {
    every star: Star { result.has(star) }
  }

  // No star is given for something that the player didn't do.
  claim result.has(:sharp_eyes) == (album.splits.size + album.merges.size == 0)
  claim result.has(:spot_on) == (guess == population)
  claim result.has(:sound_guess)
    == (guess == population or (album.perfect.low <= guess and guess <= album.perfect.high))

  // A best is the size of this list, so no star is in it twice.
  claim every star: Star { result.count(earned => earned == star) <= 1 }

  Star.all.filter(star => match star {
    :sharp_eyes => album.splits.is_empty() and album.merges.is_empty()
    :sound_guess => guess == population or album.perfect.low <= guess <= album.perfect.high
    :spot_on => guess == population
  })
}

// The most stars that one game has earned at each site, by the site's name.
pub data Bests { stars: Map<Text, Int> = Map() }
pub Bests is Json

pub fn Bests.at(self, site: Site) -> Int { @stars.get(site.name) else 0 }

pub fn Bests.record(edit self, site: Site, stars: Int) {
  claim @at(site) == max(old @at(site), stars)
  claim every other: Site { other == site or @at(other) == old @at(other) }

  @stars[site.name] = max(@at(site), stars)
}
