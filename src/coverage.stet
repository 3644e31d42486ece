// Which products nobody has checked on each line.
import server/backend { User }
import ../share/calendar { Week }
import ./catalog { Entry }
import ./pooling
import ./state { State }

pub data Gap { line: Entry, products: List<Entry> }

export query gaps(user: User, db: State, week: Week) -> List<Gap> {
  pool = pooling.pool_of_weeks(db, user, [week])
  products = in_use(db, :product)
  in_use(db, :line)
    .map(line => Gap {
      line,
      products: products.filter(it => pool.get(line.name, it.name) is none),
    })
    .filter(gap => not gap.products.is_empty())
}

fn in_use(db: State, kind: catalog.Kind) -> List<Entry> {
  catalog.entries(db, kind).filter(entry => not entry.is_retired)
}
