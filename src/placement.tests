import ./closings { Closing }
import ./placement_v1 { BasisV1 }

test "an older row keeps its place, and the time of its split" {
  (two, five) = (ConversationId(2), LineNumber(5))
  (old_basis, split_after, basis) = each<(BasisV1, LineNumber?, Basis)>(
    (:opening, none, :opening),
    (:guess([:asset]), none, :guess([:asset])),
    (:reply(five), none, :reply(five)),
    (:correction, none, :correction),
    (:own_split, none, :own_split(none)),
    (:own_split, some(five), :own_split(five)),
  )
  expect Placement.upgrade(PlacementV1 { conversation: two, basis: old_basis, split_after })
    == Placement { place: Place { conversation: two, basis } }
}

test "an older row keeps the times when it was closed" (
  closed_after: LineNumber?,
  past: List<Closing>,
) {
  row = PlacementV1 {
    conversation: ConversationId(1),
    basis: :opening,
    closed_after,
    past_closings: past,
  }

  expect Placement.upgrade(row).closings == Closings { closed_after, past }
}
