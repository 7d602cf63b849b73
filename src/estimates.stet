// What the patched holes say about the reported ones. It's worked out afresh for each request, so a
// patch counts as soon as it's recorded.
import server/db { Tx }
import server/http { SignedIn }
import server/verbs { Verbs }
import ./access { Identity }
import ./needs { Estimator, Factor, Sample, SizeClass }

pub fn add_routes(edit router: http.Router<Identity>) {
  router.query("GET /estimates", (_: SignedIn<Identity>, edit tx: Tx) => current(edit tx))
}

// Reporters and roads change, so older patches are left out.
const most_samples = 50

pub fn current(edit tx: Tx) -> Estimator {
  Estimator {
    small: factor_of(edit tx, :small),
    medium: factor_of(edit tx, :medium),
    large: factor_of(edit tx, :large),
  }
}

// A report that was withdrawn may have had the wrong size, so it's left out even if it was patched.
fn factor_of(edit tx: Tx, class: SizeClass) -> Factor {
  needs.learn(tx.all<Sample>("""
    select reported_kg, laid_kg from {access.holes()}
    where status = 'patched' and not patched_after_withdrawal
      and reported_kg between {class.least_kg} and {class.most_kg}
    order by patched_at desc, id desc limit {most_samples}
    """))
}
