import ./helpers/samples

// A layout's parts, without its rules.
data Draft is Json { figures: List<Figure>, centers: List<Center> }

fn Draft.read_back(self) -> Layout { json.decode<Layout>(json.encode(self)) }

type Damage =
  | lost_expense
  | doubled_expense
  | lost_share
  | doubled_share
  | misdirected_share
  | usage_charged
  | spread_by_expense

test "a saved layout that would lose, repeat or misdirect a cost is refused" {
  var draft = Draft { figures: samples.firm().figures, centers: samples.firm().centers }
  expect draft.read_back() == samples.firm()

  // Heating has only the gas bill, and repairs have only a share of transport.
  (heating, transport, pumps, repairs) = (0, 3, 4, 6)
  match each(Damage.all) {
    :lost_expense => draft.centers[heating].sources.clear()
    :doubled_expense => draft.centers[repairs].sources.push(:expense(0))
    :lost_share => draft.centers[repairs].sources.clear()
    :doubled_share => draft.centers[repairs].sources.push(:share(transport, 1))
    :misdirected_share => draft.centers[transport].shares[1].to = pumps
    :usage_charged => draft.centers[repairs].sources.push(:expense(5))
    :spread_by_expense => draft.centers[transport].shares[1].by = 0
  }

  expect draft.read_back() fails json.Error { .. }
}
