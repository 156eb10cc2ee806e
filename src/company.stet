// Water is the cheaper to build on the level, and much the dearer on a slope.
pub table Company | title: Str | mile_cost: Int | level_cost: Int | level_work: Str {
  canal           | "Canal"    | 200            | 500             | "lock"
  road            | "Road"     | 250            | 100             | "cutting"
}

pub fn Company.rival(self) -> Company {
  claim result != self

  match self {
    :canal => :road
    :road => :canal
  }
}
