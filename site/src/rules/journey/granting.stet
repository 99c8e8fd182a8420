// The proof that every wish can be granted.
part of journey

// Whatever has happened so far, a player who starts the leg again and steers as the trial flight
// did arrives with its very cloud, and grants the wish. Nothing calls this. It isn't a lemma only
// because a lemma can't make calls that edit.
pub fn every_wish_can_be_granted(take journey: Journey) -> ProofOnly<Bool> {
  claim result

  journey.retry()
  spec current = journey.leg
  for tick in 0..course.length / flight.drift {
    invariant identical(journey.leg, current) and journey.flight.x == tick * flight.drift
    invariant identical(
      journey.flight,
      fly_trial.given(current.start, current.plan).after(tick).trial,
    )

    journey.tick(pilot(journey.leg.plan, journey.flight.x))
  }

  prove identical(journey.flight, current.trial)
  is_granted = journey.verdict() is some(verdict) and verdict.is_granted()
  proof_only(is_granted and identical(journey.flight, current.trial))
}
