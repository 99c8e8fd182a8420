import ./flight { Controls }
import ./journey { Journey }
import ./pilots { fly_leg }

test "a name takes a squint at 49% and not at 50%, whether or not it's the wish" {
  var journey = Journey(1)
  fly_leg(edit journey, _ => Controls { height: 500, is_puffing: true })
  (percent, takes_a_squint) = each((49, true), (50, false))
  seen = journey.pages.first_where(page => naming.likeness(page.outline, page.name) == percent)
    else panic("no page has that likeness")
  for wish in Animal.all {
    likeness = naming.likeness(seen.outline, wish)
    verdict = Verdict { wish, seen, likeness, trial_likeness: 94, has_seen_trail: true }
    expect verdict.takes_a_squint() == takes_a_squint
  }
}
