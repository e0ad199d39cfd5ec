type Hand = Int where 0 <= it <= 2
type Act = press(Hand) | move(Hand) | release(Hand) | frame

fn source_of(hand: Hand) -> Source {
  if hand == 0 { :keyboard } else { :pointer(hand) }
}

test "the spring feels each press where it landed, and then follows it until it's let go" (
  acts: [Act],
) {
  var hands = Hands(), felt_ids = Set<Int>()

  // Each act is in a column of its own. A press is `fresh` until a frame, and then `followed`.
  var landings = List<Int>(), fresh = Map<Hand, Int>(), followed = Map<Hand, Int>()
  for x, act in acts + [:frame, :frame] {
    match act {
      :press(hand) => {
        hands.press(source_of(hand), Spot { x, y: 0 })
        landings.push(x)
        fresh[hand] = x
        _ = followed.swap_remove(hand)
      }
      :move(hand) => {
        hands.move(source_of(hand), Spot { x, y: 0 })
        if fresh.has(hand) { fresh[hand] = x }
        if followed.has(hand) { followed[hand] = x }
      }
      :release(hand) => {
        hands.release(source_of(hand))
        _ = fresh.swap_remove(hand)
        _ = followed.swap_remove(hand)
      }
      :frame => {
        touches = hands.collect()
        new = touches.filter(touch => not felt_ids.has(touch.id))
        known = touches.filter(touch => felt_ids.has(touch.id))
        expect new.map(touch => touch.at.x).sorted() == landings
        expect known.map(touch => touch.at.x).sorted() == followed.values().sorted()

        for touch in new { felt_ids.add(touch.id) }
        for hand, column in fresh { followed[hand] = column }
        fresh.clear()
        landings.clear()
      }
    }
  }
}
