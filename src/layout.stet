// How costs flow: which figures a month needs, and where each one goes. Figures and cost centers
// refer to each other by position. The centers are in their declared order, and costs only move
// forward through it, so there can't be a cycle.

const name_characters = ascii_set_where(c => c is 'a'..='z' | '0'..='9' | '-' | '_' | '.')

pub type Name = Text
  where is_name(it), "has to be lower-case letters, digits, -, _ or ., and can't begin with -"

fn is_name(text: Str) -> Bool {
  not text.is_empty() and not text.starts_with("-") and text.bytes.all(c => name_characters.has(c))
}

pub type Kind = expense | usage
pub data Figure { name: Name, kind: Kind, system: Name }

// Where one of a center's costs comes from.
pub type Source = expense(figure: Size) | share(center: Size, position: Size)

// The center `to` gets a part of a spread, in proportion to the figure `by`.
pub data Share { to: Size, by: Size }

// A department, or a product line, which spreads nothing.
pub data Center { name: Name, sources: List<Source> = [], shares: List<Share> = [] }

pub fn Center.is_product_line(self) -> Bool { @shares.is_empty() }

pub data Layout { figures: List<Figure>, centers: List<Center> }
  where every at, center in centers {
    center.shares.all(share => at < share.to < centers.size and share.by < figures.size)
      and every source in center.sources {
        match source {
          :expense(figure) => figure < figures.size
          :share(earlier, position) => earlier < at and position < centers[earlier].shares.size
        }
      }
  }

pub fn Layout.source_name(self, source: Source) -> Name {
  match source {
    :expense(figure) => @figures[figure].name
    :share(center, _) => @centers[center].name
  }
}

pub fn Layout.figures_by_name(self) -> Map<Text, Size> {
  positions(@figures.map(figure => figure.name))
}

pub fn Layout.centers_by_name(self) -> Map<Text, Size> {
  positions(@centers.map(center => center.name))
}

pub fn positions(names: [Name]) -> Map<Text, Size> {
  var by_name = Map<Text, Size>()
  for at, name in names { by_name[name] = at }
  by_name
}

test "a name can be typed on a command line" {
  expect is_name("4100.gas_bill-2")
  expect not is_name(each("", "-gas", "gas bill", "gas=1", "Gas"))
}
