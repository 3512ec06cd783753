// How she ranks pieces: by cover and protection, less burden, in her present surroundings.
import ./piece { Growth, Piece }
import ./season { Season }
import ./species { Species }
import ./tank { Scenery, Spot, Surroundings, Tank }

pub data Appraisal { cover: Int, protection: Int, burden: Int }

pub fn Appraisal.score(self) -> Int { @cover + @protection - @burden }

pub fn appraise(species: Species, size: Growth, around: Surroundings) -> Appraisal {
  Appraisal {
    cover: cover(species, size, around),
    protection: species.sting * presence(size) * around.danger / 1000,
    burden: species.density * size / 50 + species.drag * size * around.current / 2000,
  }
}

// Cover counts for most if it matches the scenery or is in season, and where there's light to be
// seen by.
fn cover(species: Species, size: Growth, around: Surroundings) -> Int {
  blend = if around.scenery.tint == species.tint or around.season.favors(species) {
    100
  } else {
    45
  }

  visibility = 50 + around.light / 2
  species.spread * presence(size) * blend * visibility / 100_000
}

// Even a scrap breaks up her outline, so a new clipping can compete with a grown piece.
fn presence(size: Growth) -> Int { 40 + size * 6 / 10 }

pub fn score(piece: Piece, around: Surroundings) -> Int {
  spec parts = appraise(piece.origin.species, piece.size, around)
  claim result == parts.cover + parts.protection - parts.burden

  appraise(piece.origin.species, piece.size, around).score()
}

pub proof fn ribbon_never_changes_a_score(piece: Piece, around: Surroundings) {
  claim score(Piece { ..piece, has_ribbon: not piece.has_ribbon }, around) == score(piece, around)
}

// Puts her favorite first. Pieces that tie stay in the order given.
pub fn ranked(pieces: [Piece], around: Surroundings) -> List<Piece> {
  claim is_permutation(result, pieces)
  claim every later in 0..result.size {
    every earlier in 0..later {
      score(result[earlier], around) >= score(result[later], around)
    }
  }

  pieces.sorted_by(piece => -score(piece, around))
}

// A piece never hides her worse for matching the scenery, never protects her less where there's
// more danger, and is never easier to carry in a stronger current.
pub proof fn surroundings_matter(species: Species, size: Growth, a: Surroundings, b: Surroundings) {
  claim if b.scenery.tint == species.tint and a.light == b.light {
    appraise(species, size, a).cover <= appraise(species, size, b).cover
  }

  claim if a.danger <= b.danger {
    appraise(species, size, a).protection <= appraise(species, size, b).protection
  }

  claim if a.current <= b.current {
    appraise(species, size, a).burden <= appraise(species, size, b).burden
  }
}

// However the tank is arranged, cover never counts for more at night than by day.
pub proof fn dark_never_adds_cover(
  species: Species,
  size: Growth,
  tank: Tank,
  spot: Spot,
  season: Season,
) {
  claim appraise(species, size, tank.by_night(spot, season)).cover
    <= appraise(species, size, tank.by_day(spot, season)).cover
}

// In its season, a piece has the cover everywhere that matching scenery gives it in any season.
// The season changes no other figure.
pub proof fn seasons_matter(
  species: Species,
  size: Growth,
  around: Surroundings,
  matching: Scenery,
  other: Season,
) {
  spec appraisal = appraise(species, size, around)
  spec at_another_time = appraise(species, size, Surroundings { ..around, season: other })
  claim if around.season.in_season == species.tint and matching.tint == species.tint {
    appraisal
      == appraise(species, size, Surroundings { ..around, scenery: matching, season: other })
  }

  claim if around.season.in_season != species.tint and other.in_season != species.tint {
    appraisal == at_another_time
  }
}
