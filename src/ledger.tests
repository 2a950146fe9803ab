import ./known { Known }
import ./memory { Ages }

type Source = account | region

const ann = Lookup<Source> { kind: :account, key: "ann" }
const bo = Lookup<Source> { kind: :account, key: "bo" }
const ann_region = Lookup<Source> { kind: :region, key: "ann" }

fn empty_ledger() -> Ledger<Source, Int> {
  Ledger.new(Memory { known: Known<Source, Int>.new(), ages: Ages {}, now: 0 })
}

test "a lookup is asked once, whether or not it has been answered" {
  var ledger = empty_ledger()
  expect ledger.ask([ann, bo, ann]) == [ann, bo]
  ledger.record(ann, each(Answer<Int>.found(1), :missing, :failed("timed out")).into_status())
  expect ledger.ask([ann, bo, ann_region]) == [ann_region]
}

test "only an open question can be answered" {
  var ledger = empty_ledger()
  expect ledger.record(ann, :completed(:missing)) fails :not_asked("ann")
  _ = ledger.ask([ann])
  expect ledger.is_unanswered(ann)
  ledger.record(ann, :completed(:found(7)))
  expect ledger.record(ann, :completed(:missing)) fails :already_answered("ann")
  expect ledger.status_of(ann) is :completed(:found(7))
}
