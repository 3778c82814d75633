// Sparring shows how the draft would fare, and sends nothing. Its bouts make no Charge, so they
// can't be recorded or win stars.
import ./bout { Bout, Horn, Word, fight }
import ./herd { Herd }
import ./progress { Progress }
import ./visit { Visit }

// The switch alone isn't enough, since another tab can replace the save that held the payment.
pub fn is_on(visit: Visit, progress: Progress) -> Bool {
  visit.is_sparring and not progress.must_pay_to_spar(visit.place)
}

// The draft's bout against each rival, or no bouts if there's nothing to show.
pub fn bouts(visit: Visit, herd: Herd, progress: Progress) -> List<Bout> {
  // Nothing is given away while there's a price to pay.
  claim if progress.must_pay_to_spar(visit.place) { result.is_empty() }
  claim if not progress.must_pay_to_spar(visit.place) {
    result.size == if visit.is_sparring and not visit.stones.is_empty() { 3 } else { 0 }
  }

  claim every i, sparred in result {
    sparred.hero == visit.stones and sparred.rival == herd.rivals[i]
  }

  if not is_on(visit, progress) { return [] }
  horn = Horn.of(copy visit.stones) else return []
  herd.rivals.map(rival => fight(horn, rival))
}

// Any listed word with exactly the draft's shapes fights, when it's sent, as sparring showed.
pub proof fn never_lies(visit: Visit, herd: Herd, progress: Progress, word: Word) {
  require word.size == visit.stones.size
  require every i, stone in visit.stones { stone.shape().letters.has(word[i]) }
  claim if herd.charge(word) is some(charge) {
    every i, sparred in bouts(visit, herd, progress) {
      sparred.clashes == charge.bouts[i].clashes
        and sparred.fallen == charge.bouts[i].fallen
        and sparred.outcome == charge.bouts[i].outcome
    }
  }

  shown = bouts(visit, herd, progress)
  if herd.charge(word) is some(charge) and not shown.is_empty() {
    bout.same_shapes_fight_alike(shown[0], charge.bouts[0])
    bout.same_shapes_fight_alike(shown[1], charge.bouts[1])
    bout.same_shapes_fight_alike(shown[2], charge.bouts[2])
  }
}
