// Tries typed authors in whole manuscripts.
import ./fixtures { credited_insects }
import ./manuscript { Finished }
import ./species_list

fn finished(text: Str) -> Finished {
  manuscript.finish(text, species_list.parse(credited_insects))
}

test "an author that's typed without the year isn't repeated" {
  source = `We kept {{Musca domestica}} Linnaeus, {{Episyrphus balteatus}} (De Geer) and `
    + `{{Anax junius}} (Drury). Only {{Anax junius}} ate {{Musca domestica}}.`
  text = "We kept *Musca domestica* Linnaeus, *Episyrphus balteatus* (De Geer) and "
    + "*Anax junius* (Drury). Only *A. junius* ate *M. domestica*."
  expect finished(source) == Finished { text, warnings: [] }
}

test "a citation of the author isn't the name's authority" {
  expect finished(`We kept {{Drosophila hydei}} (Sturtevant, 1942).`).text
    == "We kept *Drosophila hydei* Sturtevant, 1921 (Sturtevant, 1942)."
  expect finished(`Figure 1. Wing of {{Anax junius}} (Drury et al., 2015).`).text
    == "Figure 1. Wing of *Anax junius* (Drury, 1773) (Drury et al., 2015)."
  expect finished(`Figure 2. In {{Anax junius}}, Drury found a spot.`).text
    == "Figure 2. In *Anax junius* (Drury, 1773), Drury found a spot."
}
