import splicelist { Store }
import ./letters { add_list, item, spelled }

test "a range moves to another list, and keeps its handles" {
  var store = Store<Char>.new()
  source = add_list(edit store, "abcde")
  target = add_list(edit store, "xy")
  c = item(store, 'c')

  store.splice(item(store, 'b'), item(store, 'd'), :before(item(store, 'y')))
  expect spelled(store, source) == "ae" and spelled(store, target) == "xbcdy"
  expect store.get(c) == 'c' and store.list_of(c) == target
}

test "a range moves within its list" {
  var store = Store<Char>.new()
  list = add_list(edit store, "abcde")
  (b, c) = (item(store, 'b'), item(store, 'c'))

  store.splice(b, c, :back(list))
  expect spelled(store, list) == "adebc"
  store.splice(b, c, :after(item(store, 'a')))
  expect spelled(store, list) == "abcde"
}

test "a range may be moved to where it already is" {
  var store = Store<Char>.new()
  list = add_list(edit store, "abc")
  (a, b, c) = (item(store, 'a'), item(store, 'b'), item(store, 'c'))

  store.splice(b, b, :after(a))
  store.splice(b, b, :before(c))
  store.splice(a, c, :front(list))
  store.splice(a, c, :back(list))
  expect spelled(store, list) == "abc"
}

test "a splice into its own range is refused, and changes nothing" {
  var store = Store<Char>.new()
  list = add_list(edit store, "abcde")
  inside = item(store, each('b', 'c', 'd'))

  expect store.splice(
    item(store, 'b'),
    item(store, 'd'),
    each(:before(inside), :after(inside)),
  ) fails :place_in_range
  expect spelled(store, list) == "abcde"
}

test "a splice that makes no sense says why" {
  var store = Store<Char>.new()
  list = add_list(edit store, "abcg")
  other = add_list(edit store, "x")
  gone_list = add_list(edit store, "")
  (a, b, c) = (item(store, 'a'), item(store, 'b'), item(store, 'c'))
  gone = item(store, 'g')
  _ = store.remove(gone)
  _ = store.remove_list(gone_list)

  expect store.splice(gone, b, :back(other)) fails :no_such_first
  expect store.splice(a, gone, :back(other)) fails :no_such_last
  expect store.splice(a, b, :before(gone)) fails :no_such_item
  expect store.splice(a, b, :back(gone_list)) fails :no_such_list
  expect store.splice(a, item(store, 'x'), :back(other)) fails :range_spans_lists
  expect store.splice(b, a, :before(c)) fails :range_is_backward
  expect spelled(store, list) == "abc" and spelled(store, other) == "x"
}

test "a splice with several things wrong is told the first of them" {
  var store = Store<Char>.new()
  (list, other) = (add_list(edit store, "ABC"), add_list(edit store, "X"))
  gone_list = add_list(edit store, "G")
  (a, b, c) = (item(store, 'A'), item(store, 'B'), item(store, 'C'))
  (x, gone) = (item(store, 'X'), item(store, 'G'))
  _ = store.remove_list(gone_list)

  expect store.splice(gone, gone, :back(gone_list)) fails :no_such_first
  expect store.splice(a, gone, :back(gone_list)) fails :no_such_last
  expect store.splice(a, x, :back(gone_list)) fails :no_such_list
  expect store.splice(a, x, :before(a)) fails :range_spans_lists
  expect store.splice(c, a, :before(b)) fails :range_is_backward
  expect spelled(store, list) == "ABC" and spelled(store, other) == "X"
}

test "a list is split at any place, and joined again" {
  var store = Store<Char>.new()
  list = add_list(edit store, "abcde")
  at = each(0..5)
  first_of_rest = item(store, Char("abcde"[at]))

  rest = store.split(:before(first_of_rest))
  expect spelled(store, list) == "abcde"[..at] and spelled(store, rest) == "abcde"[at..]
  expect store.list_of(first_of_rest) == rest

  store.join(list, rest)
  expect spelled(store, list) == "abcde" and spelled(store, rest) == ""
  expect store.list_of(first_of_rest) == list
}

test "a split at either end leaves one list empty" {
  var store = Store<Char>.new()
  list = add_list(edit store, "ab")
  nothing = store.split(:back(list))
  expect spelled(store, list) == "ab" and spelled(store, nothing) == ""
  everything = store.split(:front(list))
  expect spelled(store, list) == "" and spelled(store, everything) == "ab"
}

test "a list can't be joined to itself" {
  var store = Store<Char>.new()
  list = add_list(edit store, "ab")
  expect store.join(list, list) fails :same_list
  expect spelled(store, list) == "ab"
}

// This only compiles if nothing that it calls copies a value.
unique type Ticket { number: Int }

test "values that can't be copied are moved, sorted and given back" {
  var store = Store<Ticket>.new()
  list = store.new_list()
  tickets = [3, 1, 2].map(number => store.insert(Ticket { number }, :back(list)))
  rest = store.split(:after(tickets[0]))
  store.splice(tickets[2], tickets[2], :front(list))
  store.join(list, rest)
  store.sort(list, (a, b) => a.number < b.number)
  expect store.remove_list(list).map(ticket => ticket.number) == [1, 2, 3]
}
