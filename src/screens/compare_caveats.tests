// Scenes that read back what the Compare screen says about how much a comparison rests on.
import test_tabs { BrowserTab, css }
import server/scenarios { TestClient, wait }
import ../helpers/tabs { charted }
import ../helpers/workshop { add_tally, open_workshop }
import ../main { play }

with scenarios, test_tabs

const only_on_shared = "does better only on the products that all the compared lines share."

// The texts that a selector finds in one line's part of the chart.
fn charted_for(tab: BrowserTab, line: Str, selector: Str) -> List<Text> {
  at = tab.texts(css("#rates strong")).find(line) else panic("the line isn't charted")
  tab.texts(css("#rates li:nth-child({at + 1}) {selector}"))
}

// North is far worse at vases, which are most of the work, but East's one mug leaves them out.
fn one_mug_workshop() -> TestClient {
  lea = open_workshop()
  add_tally(lea, "North", "Mugs", 1000, 10)
  add_tally(lea, "North", "Vases", 9000, 2700)
  add_tally(lea, "South", "Mugs", 1000, 30)
  add_tally(lea, "South", "Vases", 9000, 180)
  add_tally(lea, "East", "Mugs", 1, 0)
  lea
}

test "a line that's better at a tenth of its work is said to do better only at that" {
  play(() => {
    tab = one_mug_workshop().open_tab("/")
    expect charted(tab) == [
      "East | 0.00% 1st | 0.00% 1st",
      "North | 27.10% 3rd | 1.00% 2nd",
      "South | 2.10% 2nd | 3.00% 3rd",
    ]
    expect tab.texts(css("#rates .badge")) == ["Swaps with South", "Swaps with North"]

    caveat = "{only_on_shared} Those cover 10% of North's examined pieces and 10% of South's."
    expect tab.texts(css("#verdict")) == ["North looks worse than South, and {caveat} See why"]
    expect tab.texts(css("#reversals .caveat")) == ["North {caveat}"]
    expect tab.texts(css("#rates .coverage")) == ["100%", "10%", "10%"].map(
      it => "Coverage: {it} of its examined pieces are of products in the mix"
    )

    tab.click("East")
    expect charted(tab) == ["South | 2.10% 1st | 2.10% 1st", "North | 27.10% 2nd | 27.10% 2nd"]
    expect tab.texts(css("#rates .coverage b")) == ["100%", "100%"]
    expect tab.count(css("#reversals, #rates .badge")) == 0
  })
}

test "exactly half of a line's pieces needs no caveat, and a piece less does" {
  play(() => {
    lea = open_workshop()
    add_tally(lea, "North", "Mugs", 1000, 10)
    add_tally(lea, "North", "Vases", 1000, 300)
    add_tally(lea, "South", "Mugs", 1000, 30)
    tab = lea.open_tab("/")
    expect tab.texts(css("#rates .coverage b")) == ["50%", "100%"]
    expect tab.texts(css("#verdict"))
      == ["North looks worse than South, but does better with the same mix. See why"]
    expect tab.count(css(".caveat")) == 0

    add_tally(lea, "North", "Vases", 1, 0)
    wait(15s)
    expect tab.texts(css("#rates .coverage b")) == ["just under 50%", "100%"]
    caveat =
      "{only_on_shared} Those cover just under 50% of North's examined pieces and 100% of South's."
    expect tab.has_text(css("#verdict"), caveat) and tab.has_text(css(".caveat"), caveat)
  })
}

test "the worse line's coverage brings the caveat too, and just for its own pair" {
  play(() => {
    lea = open_workshop()
    add_tally(lea, "North", "Mugs", 1000, 10)
    add_tally(lea, "North", "Vases", 250, 100)
    add_tally(lea, "South", "Mugs", 1000, 40)
    add_tally(lea, "East", "Mugs", 1000, 30)
    add_tally(lea, "East", "Teapots", 3000, 90)
    tab = lea.open_tab("/")
    expect tab.has_text(css("#verdict"), "than South, but does better with the same mix. 1 more")
    expect tab.texts(css(".caveat"))
      == ["North {only_on_shared} Those cover 80% of North's examined pieces and 25% of East's."]
  })
}

test "a fair rate that rests on one good teapot is marked, until there are 30" {
  play(() => {
    lea = open_workshop()
    add_tally(lea, "North", "Mugs", 1000, 80)
    add_tally(lea, "North", "Teapots", 1, 0)
    add_tally(lea, "South", "Mugs", 1000, 20)
    add_tally(lea, "South", "Teapots", 1999, 200)
    tab = lea.open_tab("/")
    expect charted(tab) == ["North | 7.99% 2nd | 4.00% 1st", "South | 7.34% 1st | 6.00% 2nd"]
    mark = "50% of the mix rests on fewer than 30 examined pieces per product"
    expect charted_for(tab, "North", ".few-pieces") == [mark]
    expect charted_for(tab, "South", ".few-pieces") == []

    add_tally(lea, "North", "Teapots", 28, 0)
    wait(15s)
    expect charted_for(tab, "North", ".few-pieces") == [mark]
    add_tally(lea, "North", "Teapots", 1, 0)
    wait(15s)
    expect tab.count(css(".few-pieces")) == 0
  })
}

test "one mug marks its own line's fair rate, and no other" {
  play(() => {
    tab = one_mug_workshop().open_tab("/")
    expect charted_for(tab, "East", ".few-pieces b") == ["100%"]
    expect tab.count(css(".few-pieces")) == 1
    tab.click("East")
    expect tab.count(css(".few-pieces")) == 0
  })
}

test "the mark for few pieces adds up the mix's scarce products, by the whole workshop's pieces" {
  play(() => {
    lea = open_workshop()
    for (product, north, south) in [("Mugs", 30, 570), ("Teapots", 29, 271), ("Vases", 5, 95)] {
      add_tally(lea, "North", product, north, 1)
      add_tally(lea, "South", product, south, 1)
    }

    tab = lea.open_tab("/")
    tab.click("South")
    expect tab.texts(css(".few-pieces b")) == ["40%"]

    // This leaves vases out, and teapots are 400 of the other 1,200.
    add_tally(lea, "East", "Mugs", 200, 1)
    add_tally(lea, "East", "Teapots", 100, 1)
    wait(15s)
    expect tab.texts(css(".few-pieces b")) == ["33%"]
  })
}

// ## Generated workshops

// These are on both sides of 30, and often make up just half of a line's work, or a piece less.
const sizes = [1000, 1001, 1, 29, 30, 31]

type SizeIndex = Int where 0 <= it < 6
type Tenths = Int where 0 <= it <= 10
data Batch { size: SizeIndex, faulty: Tenths }

// Three lines, each with three products, and the line that's unticked.
type LineIndex = Int where 0 <= it < 3
data Workshop { batches: [[Batch?; 3]; 3], unticked: LineIndex? }

const lines: [Str] = ["East", "North", "South"]
const products: [Str] = ["Mugs", "Teapots", "Vases"]

fn Workshop.pieces(self, line: Int, product: Int) -> Int {
  @batches[line][product].map(it => sizes[it.size]) else 0
}

fn Workshop.line_pieces(self, line: Int) -> Int { [0, 1, 2].sum(product => @pieces(line, product)) }

fn Workshop.compared(self) -> List<Int> {
  [0, 1, 2].filter(line => @line_pieces(line) > 0 and line != @unticked)
}

fn Workshop.mix(self) -> List<Int> {
  [0, 1, 2].filter(product => @compared().all(line => @pieces(line, product) > 0))
}

fn Workshop.covered(self, line: Int) -> Int { @mix().sum(product => @pieces(line, product)) }

// The whole workshop's pieces of these products, including an unticked line's.
fn Workshop.weight(self, chosen: [Int]) -> Int {
  chosen.sum(product => [0, 1, 2].sum(line => @pieces(line, product)))
}

fn Workshop.open_compare(self) -> BrowserTab {
  lea = open_workshop()
  for line, row in @batches {
    for product, cell in row {
      batch = cell else continue
      examined = sizes[batch.size]
      add_tally(lea, lines[line], products[product], examined, examined * batch.faulty / 10)
    }
  }

  tab = lea.open_tab("/")
  if @unticked is some(line) and @line_pieces(line) > 0 { tab.click(lines[line]) }
  tab
}

// Says that the text's only number is this share, in percent, to within a point.
fn gives_share(text: Str, part: Int, whole: Int) -> Bool {
  percent = text.bytes.filter(it => it.is_digit()).utf8_lossy().to_int() else return false
  (percent * whole - 100 * part).abs() < whole
}

test "in any workshop, a line is said to do better outright just if the mix covers half of both" (
  workshop: Workshop,
) {
  set_time_limit(3m)
  play(() => {
    tab = workshop.open_compare()
    for line in workshop.compared() {
      shown = charted_for(tab, lines[line], ".coverage b")
      expect shown.size == Int(not workshop.mix().is_empty())
      expect shown.all(it => gives_share(it, workshop.covered(line), workshop.line_pieces(line)))
    }

    for at, names in tab.texts(css("#reversals figcaption span")).chunks(2) {
      pair = names.map(name => lines.find(name) else panic("not a line"))
      is_under_half = pair.any(line => 2 * workshop.covered(line) < workshop.line_pieces(line))
      card = "#reversals article:nth-of-type({at + 1})"
      for said in tab.texts(css(if at == 0 { "#verdict, {card}" } else { card })) {
        expect said.contains(only_on_shared) == is_under_half
        if not is_under_half { continue }
        expect not said.replace(only_on_shared, "").contains("better")
        for line in pair {
          expect said.contains(
            " {charted_for(tab, lines[line], ".coverage b")[0]} of {lines[line]}'s"
          )
        }
      }
    }
  })
}

test "in any workshop, a fair rate is marked with the share of the mix that has few of its pieces" (
  workshop: Workshop,
) {
  set_time_limit(3m)
  play(() => {
    (tab, mix) = (workshop.open_compare(), workshop.mix())
    for line in workshop.compared() {
      scarce = mix.filter(product => workshop.pieces(line, product) < 30)
      shown = charted_for(tab, lines[line], ".few-pieces b")
      expect shown.size == Int(not scarce.is_empty())
      expect shown.all(it => gives_share(it, workshop.weight(scarce), workshop.weight(mix)))
    }
  })
}
