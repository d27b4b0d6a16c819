import splicelist { Refusal }

// The match has no `else`, so a new refusal has to be given its sentence here.
test "each refusal prints as its own reason" {
  refusal = each(Refusal.all)
  expect "{refusal}" == match refusal {
    :no_such_item => "the item isn't in the store"
    :no_such_list => "the list isn't in the store"
    :no_such_cursor => "the cursor isn't open"
    :no_such_first => "the range's first item isn't in the store"
    :no_such_last => "the range's last item isn't in the store"
    :range_spans_lists => "the range's first and last items are in different lists"
    :range_is_backward => "the range's last item comes before its first"
    :place_in_range => "a range can't be moved next to one of its own items"
    :same_list => "a list can't be joined to itself"
    :full => "the store has run out of handles"
    :outside_lane => "a lane cursor can only be put on an item of its own list"
  }
}
