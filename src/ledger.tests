import ./known { Known }
import ./memory { Ages }

type Source = account | region

const ann = Lookup<Source> { kind: :account, key: "ann" }
const bo = Lookup<Source> { kind: :account, key: "bo" }
const ann_region = Lookup<Source> { kind: :region, key: "ann" }

fn empty_ledger() -> Ledger<Source, Int> {
  Ledger.new(Memory { known: Known<Source, Int>.new(), ages: Ages {}, now: 0 })
}

test "a lookup is asked once, whether or not it has been answered" {
  var ledger = empty_ledger()
  expect ledger.ask([ann, bo, ann]) == [ann, bo]
  ledger.record(ann, each(KeptAnswer<Int>.found(1), :missing, :failed(Frozen.of("timed out"))))
  expect ledger.ask([ann, bo, ann_region]) == [ann_region]
}

test "only an open question can be answered" {
  var ledger = empty_ledger()
  expect ledger.record(ann, :missing) fails :not_asked("ann")
  _ = ledger.ask([ann])
  expect ledger.answer_to(ann) is none
  ledger.record(ann, :found(7))
  expect ledger.record(ann, :missing) fails :already_answered("ann")
  expect ledger.answer_to(ann) is some(:found(7))
}
