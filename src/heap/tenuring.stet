// The tenuring rule: how many minor collections an object has to survive to be promoted.
//
// Waiting lets more objects die young, but copies the others again in every pause. So the age is as
// high as it can be while the objects that would stay young fit in a budget. When much survives it
// falls, as far as 1, which promotes every survivor at once. When little does, it rises again.
import ./header { max_age }

pub type PromotionAge = Int where 1 <= it <= max_age

// The words that survived one minor collection. Item i counts the objects that had already survived
// i others.
pub type Survivors = [Size; max_age]

// The words among these that stay young under a promotion age.
spec fn kept_young(survivors: [Size], promotion_age: Int) -> Int {
  survivors[..promotion_age - 1].sum()
}

pub fn next_promotion_age(survivors: Survivors, budget: Size) -> PromotionAge {
  claim kept_young(survivors, result) <= budget
  claim result == max_age or kept_young(survivors, result + 1) > budget

  var kept = 0
  for age in 1..max_age {
    invariant kept == kept_young(survivors, age) and kept <= budget

    kept += survivors[age - 1]
    if kept > budget { return age }
  }

  max_age
}
