// Every hold that the keys can reach. The ranges are written out, so that a slip in the code's own
// constants can't narrow the tests.
import ./cut { Cut, View }
import ./head { Section }

// The test is run once for each section, view and lift. It gets the fringe in the back view too,
// though no key holds it there.
pub fn for_every_hold(sections: [Section] = Section.all, check: fn(Cut)) {
  (section, view, lift) = (each(sections), each(View.all), 15 * each(0..=12))
  for length in 5..=320 by 5 {
    for tilt in -75..=75 by 5 { check(Cut { section, view, lift, length, tilt }) }
  }
}
