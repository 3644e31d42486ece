// The workshops that several files' scenes begin with.
import server/scenarios { TestClient }
import ../../share/calendar { last_week, week_before }
import ../tallies { Report }
import ./accounts { joined }
import ./workshop { add_tally, open_workshop, report_of, saving_call }

// Has two checkers report this week's counts, and returns the lead. Each cell is faulty / examined.
//
//            Mugs      Teapots   Vases     Raw     Fair
//   North    2/200     80/800              8.2%    4.6%
//   South    16/800    28/200              4.4%    6.8%
//   East     40/800    30/200    130/1000  10%     9%
//
// Vases are left out, so the mix is 1,800 mugs to 1,200 teapots, or 60% to 40%.
pub fn busy_workshop() -> TestClient {
  (lea, ann, bo) = (open_workshop(), joined("ann"), joined("bo"))
  add_tally(ann, "North", "Mugs", 200, 2)
  add_tally(ann, "North", "Teapots", 700, 50)
  add_tally(bo, "North", "Teapots", 100, 30)
  add_tally(bo, "South", "Mugs", 800, 16)
  add_tally(bo, "South", "Teapots", 200, 28)
  add_tally(ann, "East", "Mugs", 800, 40)
  add_tally(ann, "East", "Teapots", 200, 30)
  add_tally(bo, "East", "Vases", 1000, 130)
  lea
}

// Reports last week's samples, which are all of one size, and returns the lead. Each cell is
// faulty / examined, and then the pieces made.
//
//            Mugs            Teapots
//   North    2/200, 2,000    20/200, 8,000
//   South    4/200, 24,000   28/200, 6,000
pub fn sampled_workshop() -> TestClient {
  lea = open_workshop()
  for (line, mugs, teapots) in [("North", 2, 20), ("South", 4, 28)] {
    add_tally(lea, line, "Mugs", 200, mugs, week: last_week)
    add_tally(lea, line, "Teapots", 200, teapots, week: last_week)
  }

  lea.send(saving_call(lea, "North", [("Mugs", 2000), ("Teapots", 8000)]))
  lea.send(saving_call(lea, "South", [("Mugs", 24_000), ("Teapots", 6000)]))
  lea
}

pub const norths_figures: List<Text> = ["Mugs 2000", "Teapots 8000"]

// Reports these in this order, and returns the lead, Ann and Bo. Each count is faulty / examined.
//
//   Week 8   Ann   North's Teapots 6/50, and its Mugs 2/200
//            Bo    North's Teapots 30/50, with a note, South's Teapots 28/200, and its Mugs 4/200
//   Week 7   Ann   North's Teapots 4/100
pub fn hot_kiln() -> (TestClient, TestClient, TestClient) {
  (lea, ann, bo) = (open_workshop(), joined("ann"), joined("bo"))
  add_tally(ann, "North", "Teapots", 50, 6, week: last_week)
  add_tally(ann, "North", "Mugs", 200, 2, week: last_week)
  bad_batch = Report { ..report_of(bo, "North", "Teapots", 50, 30), note: "kiln ran hot" }
  bo.send(Server.tallies.add(last_week, bad_batch))
  add_tally(bo, "South", "Teapots", 200, 28, week: last_week)
  add_tally(bo, "South", "Mugs", 200, 4, week: last_week)
  add_tally(ann, "North", "Teapots", 100, 4, week: week_before)
  (lea, ann, bo)
}
