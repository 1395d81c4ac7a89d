// Judges every interior vertex of a pattern.
import ./drawing { ascend_without_repeats }
import ./pattern { Pattern, Site }
import ./plane { Point }
import ./vertex { Flaw, is_true_of, meets_every_condition }
import ./wedge { Tolerance }

// The vertex at `at`, where the creases on `lines` meet, can't fold flat.
pub data Failure { at: Point, lines: List<Int>, flaw: Flaw }

// There's no case for "foldable", because distant layers might collide even if every vertex passes.
pub type Verdict = locally_foldable_sheet_unproven | not_foldable(failures: List<Failure>)

spec fn is_good(site: Site, tolerance: Tolerance?) -> Bool {
  meets_every_condition(site.vertex.wedges, tolerance else site.tolerance)
}

spec fn names(failure: Failure, site: Site, tolerance: Tolerance?) -> Bool {
  identical(failure.at, site.at)
    and failure.lines == site.lines
    and not is_good(site, tolerance)
    and is_true_of(failure.flaw, site.vertex.wedges, tolerance else site.tolerance)
}

// A tolerance that's given holds at every vertex. Without one, each vertex has its own.
pub fn check(pattern: Pattern, tolerance: Tolerance? = none) -> Verdict {
  claim (result is :locally_foldable_sheet_unproven)
    == every site in pattern.sites { is_good(site, tolerance) }

  claim if result is :not_foldable(failures) {
    not failures.is_empty()
      // Each failure is real,
      and every failure in failures {
        any site in pattern.sites { names(failure, site, tolerance) }
      }
      // none is left out,
      and every site in pattern.sites {
        is_good(site, tolerance) or any failure in failures { names(failure, site, tolerance) }
      }
      // and none is on the paper's edge.
      and every failure in failures { pattern.sheet.is_interior(failure.at) }
  }

  claim if result is :not_foldable(failures) {
    every failure in failures { ascend_without_repeats(failure.lines) }
  }

  failures = pattern.sites.filter_map(site => {
    Failure {
      at: site.at,
      lines: site.lines,
      flaw: try site.vertex.flaw(tolerance else site.tolerance),
    }
  })

  if failures.is_empty() { :locally_foldable_sheet_unproven } else { :not_foldable(failures) }
}
