// Shows what would land where if a batch of items were filed.

import ./filer { Filer }
import ./items { Item }
import ./plan { Plan }

// Items go by their ids, in the order of the batch.
pub type Preview {
  pub readonly plans: Map<Text, Plan> = Map(),
  // The items that each place would get, whether they're kept, moved or copied there.
  pub readonly places: Map<Text, List<Text>> = Map(),
}
  // An item is listed in just the places that its plan delivers it to, and once in each.
  claim every place: Text {
    every id: Text {
      listed(@places, place).count(each => each == id)
        == if @plans.get(id) is some(plan) and plan.delivers_to(place) { 1 } else { 0 }
    }
  }

spec fn listed(places: Map<Text, List<Text>>, place: Text) -> [Text] {
  if places.get(place) is some(ids) { ids } else { [] }
}

// Two items in a batch have this id, so a preview couldn't tell them apart.
pub data RepeatedId { id: Text }

RepeatedId is Shown {
  fn text(self) -> Text { "two items have the id \"{@id}\"" }
}

// Plans each item by itself, so a rule that fails on one has no effect on the others.
pub fn Preview.new(filer: Filer, items: [Item]) -> Preview fails RepeatedId {
  claim fails == any i, item in items {
    any j in 0..i { items[j].id == item.id }
  }

  claim if succeeds {
    result.plans.size == items.size
      and every item in items { result.plans.get(item.id) == filer.plan(item) }
  }

  var preview = Preview {}
  for at, item in items {
    invariant every id, _ in preview.plans {
      any j in 0..at { items[j].id == id }
    }

    // No id has repeated so far. The proof takes a long search without this.
    invariant every i in 0..at {
      preview.plans.has(items[i].id) and every j in 0..i { items[j].id != items[i].id }
    }

    preview.add(item.id, filer.plan(item))
  }

  preview
}

fn Preview.add(edit self, id: Str, take plan: Plan) fails RepeatedId {
  if @plans.has(id) { fail RepeatedId { id } }

  destinations = plan.destinations()
  for at, destination in destinations {
    invariant every place: Text {
      listed(@places, place)
        == listed(old @places, place) + if destinations[..at].has(place) { [id] } else { [] }
    }

    @places.get_or_insert(destination, []).push(id)
  }

  @plans[id] = plan
}

// The items that would be discarded. Copies of them may still land somewhere.
pub fn Preview.discarded(self) -> List<Text> {
  claim every id: Text {
    result.has(id) == (@plans.get(id) is some(plan) and plan.home is none)
  }

  @plans.filter_map((id, plan) => if plan.home is none { id } else { none })
}

// The items that would simply be kept because a rule failed on them.
pub fn Preview.failed(self) -> List<Text> {
  claim every id: Text {
    result.has(id) == (@plans.get(id) is some(plan) and plan.failure is not none)
  }

  @plans.filter_map((id, plan) => if plan.failure is not none { id } else { none })
}
