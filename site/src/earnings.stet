// Shows the stars that a cloud has earned.
import icons { Icon }
import ./rules/stars { Stars, most_stars }
import ./rules/verdict { Verdict }

// Each of the three stars, with why it was earned or what it would take.
pub view Earnings(verdict: Verdict, earned: Stars) {
  <ul class="earnings" aria-label="Stars">
    <Earning is_earned={true}>"You granted the wish."</Earning>
    <Earning is_earned={earned.is_close}>
      if earned.is_close {
        "You made a close likeness."
      } else {
        "Reach {verdict.close_likeness()}% for a close likeness."
      }
    </Earning>
    <Earning is_earned={earned.is_alone}>
      if earned.is_alone { "You flew alone." } else { "Hide the trail all the way to fly alone." }
    </Earning>
  </ul>
}

view Earning(is_earned: Bool, children: view()) {
  <li class.earned={is_earned}>
    <span role="img" aria-label={if is_earned { "Earned" } else { "Not earned" }}>
      <Star is_earned={is_earned}/>
    </span>
    <span>children()</span>
  </li>
}

pub view StarRow(count: Int) {
  <span class="star-row" role="img" aria-label={count.with_noun("star", "stars")}>
    for i in 0..most_stars { <Star is_earned={i < count}/> }
  </span>
}

view Star(is_earned: Bool) {
  <span class="star" class.lit={is_earned}><Icon name={icons.star}/></span>
}
