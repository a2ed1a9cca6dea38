// Why a walk along the links reaches every clause that relies on one that it reached.
part of dependence

spec fn is_closed(affects: [List<Int>], causes: [Int?]) -> Bool {
  causes.size == affects.size and every node, links in affects {
    if causes[node] is not none {
      every next in links { causes.get(next) is some(some(_)) }
    }
  }
}

proof fn reaches_users(web: Web, version: Version, causes: [Int?], cause: Int) {
  require has_every_link(web, version), is_closed(web.affects, causes)
  require 0 <= cause < web.clause_count, causes[cause] is not none
  claim every user in 0..web.clause_count {
    if reliance.relies_on(version, web.terms, user, cause) { causes[user] is not none }
  }

  prove every outer: Int {
    if reliance.is_within(version.draft, cause, outer) {
      causes.get(web.clause_count + outer) is some(some(_))
    }
  } by {
    reaches_outer(web, version, causes, cause, outer)
  }
}

proof fn reaches_outer(web: Web, version: Version, causes: [Int?], inner: Int, outer: Int) {
  require has_every_link(web, version), is_closed(web.affects, causes)
  require 0 <= inner < web.clause_count, causes[web.clause_count + inner] is not none
  require reliance.is_within(version.draft, inner, outer)
  claim causes.get(web.clause_count + outer) is some(some(_))
  decreases inner

  if inner != outer and version.draft.clauses[inner].parent is some(parent) {
    reaches_outer(web, version, causes, parent, outer)
  }
}
