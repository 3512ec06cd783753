import ./helpers { wearing }
import ./hooks { Hook }
import ./piece { Growth }

fn title_of(outfit: [(Species, Hook, Growth)]) -> Text {
  Look { pieces: wearing(outfit).worn(), scenery: :sand }.title()
}

test "a look is named for the species that makes up most of it" {
  expect title_of([]) == "Au Naturel"
  expect title_of([(:kelp, :crown, 50), (:fire, :left_hip, 51)]) == "Too Hot to Handle"
  expect title_of([(:kelp, :crown, 50), (:fire, :left_hip, 50)]) == "Mix and Match"
  expect title_of([
    (:kelp, :crown, 50), (:fire, :left_hip, 50), (:lettuce, :right_hip, 20),
    (:tube, :left_knee, 20),
  ]) == "The Harlequin"
}
