// What the command line asks for.
import ./design { Pair }
import ./search/search { Goal }
import ./session_rules { SessionRules }
import ./study { Catalog }

// Any Size but 0. Written as a Size, it would make --help say "at least 0".
pub type Count = Int where 1 <= it <= 1 << 56, "should be a count of at least 1"

pub data Request {
  budget: Count,
  session_count: Count,
  default_limit: Count?,
  seed: Int,
  rules: SessionRules = SessionRules {},
  easy_start: Bool = false,
}

pub fn Request.longest_session(self) -> Size { @budget.ceil_div(@session_count) }

// What that asks of a search among these faces.
pub fn Request.goal(self, catalog: Catalog, opener: Pair?) -> Goal {
  Goal {
    budget: @budget,
    limits: catalog.limits(@default_limit, @budget),
    session_count: @session_count,
    rules: @rules,
    opener,
    seed: @seed,
  }
}
