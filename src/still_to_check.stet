// The list Still to check: which products nobody has checked on each line in a week.
import server/backend { User }
import ../share/calendar { Week }
import ./catalog { Entry }
import ./pooling
import ./state { Figure, State }

pub data Unchecked { product: Entry, figure: Figure? }

// It leaves out the products whose figure says that they weren't made.
pub data Gap { line: Entry, products: List<Unchecked> }

export query gaps(user: User, db: State, week: Week) -> List<Gap> {
  pool = pooling.pool_of_weeks(db, user, [week])
  products = in_use(db, :product)
  in_use(db, :line)
    .map(line => Gap {
      line,
      products: products
        .filter(it => pool.get(line.name, it.name) is none)
        .map(product => Unchecked { product, figure: db.figures.get((week, line.id, product.id)) })
        .filter(it => it.figure != 0),
    })
    .filter(gap => not gap.products.is_empty())
}

fn in_use(db: State, kind: catalog.Kind) -> List<Entry> {
  catalog.entries(db, kind).filter(entry => not entry.is_retired)
}
