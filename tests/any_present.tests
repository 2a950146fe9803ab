// A stage for which one key out of several is enough.
import deferred { Answer, Batch, Cause, Found, Gap, Known, Lookup, Problem, Rules }
import ./payments { request }

type Source = staff | departments
data Invoice { approvers: List<Text>, payee: Text = "U-1" }

// A member of staff's fact is their department.
type Facts = [Found<Source, Text>]
type InvoiceBatch = Batch<Invoice, Source, Text>

fn has_prefixes(invoice: Invoice) -> Text? {
  if invoice.approvers.all(id => id.starts_with("U-")) { none } else { "has to start with U-" }
}

fn approver_ids(invoice: Invoice, _found: Facts) -> List<Text> { invoice.approvers }
fn payee_id(invoice: Invoice, _found: Facts) -> List<Text> { [invoice.payee] }
fn departments(_invoice: Invoice, found: Facts) -> List<Text> { found.map(person => person.fact) }

fn invoice_rules() -> Rules<Invoice, Source, Text> {
  var rules = Rules<Invoice, Source, Text>.new(max_keys: 2)
  for kind in Source.all { rules.set_max_found_age(kind, 100) }
  rules.set_max_missing_age(:staff, 100)

  approvers = rules.field("approvers", [has_prefixes])
  current = rules.look_up(approvers, :staff, approver_ids, :any_present("has no current approver"))
  _ = rules.look_up(current, :departments, departments, :present("is in an unknown department"))
  rules
}

fn approved_by(take approvers: List<Text>) -> Invoice { Invoice { approvers } }

const no_approver = Problem { field: "approvers", message: "has no current approver" }

const legal_is_unknown = Problem {
  field: "approvers",
  message: "is in an unknown department",
  key: "legal",
}

// Returns a batch that has all of its answers, in which only U-2 of three approvers exists.
fn one_of_three() -> InvoiceBatch {
  invoice = approved_by(["U-1", "U-2", "U-3"])
  var batch = Batch.with_known(invoice_rules(), [invoice], Known.new(), 1000)
  expect batch.next_round() == [request(:staff, ["U-1", "U-2"]), request(:staff, ["U-3"])]
  batch.answer(:staff, "U-1", :missing)
  batch.answer(:staff, "U-2", :found("sales"))
  batch.answer(:staff, "U-3", :missing)
  expect batch.next_round() == [request(:departments, ["sales"])]
  batch.answer(:departments, "sales", :found("Sales"))
  expect batch.next_round() is none
  batch
}

test "one key that exists is enough" { expect one_of_three().finish() == [:valid] }

test "if no key exists, there's one problem with no key" {
  var batch = Batch.new(invoice_rules(), [approved_by(["U-1", "U-3"])])
  expect batch.next_round() == [request(:staff, ["U-1", "U-3"])]
  batch.answer(:staff, "U-1", :missing)
  batch.answer(:staff, "U-3", :missing)
  expect batch.next_round() is none
  expect batch.finish() == [:invalid([no_approver], [])]
}

test "the next stage is shown the fact of each key that exists" {
  var batch = Batch.new(invoice_rules(), [approved_by(["U-4", "U-1", "U-2"])])
  expect batch.next_round() == [request(:staff, ["U-4", "U-1"]), request(:staff, ["U-2"])]
  batch.answer(:staff, "U-4", :found("legal"))
  batch.answer(:staff, "U-1", :missing)
  batch.answer(:staff, "U-2", :found("sales"))
  expect batch.next_round() == [request(:departments, ["legal", "sales"])]
  batch.answer(:departments, "legal", :missing)
  batch.answer(:departments, "sales", :found("Sales"))
  expect batch.finish() == [:invalid([legal_is_unknown], [])]
}

test "having no keys is a problem, but being held back by a local check isn't" {
  var batch = Batch.new(invoice_rules(), [approved_by([]), approved_by(["oops", "U-2"])])
  expect batch.next_round() is none
  expect batch.finish() == [
    :invalid([no_approver], []),
    :invalid([Problem { field: "approvers", message: "has to start with U-" }], []),
  ]
}

test "two needs share a question, and each judges the answer its own way" {
  var rules = invoice_rules()
  _ = rules.look_up(rules.field("payee"), :staff, payee_id, :present("doesn't exist"))
  var batch = Batch.new(rules, [approved_by(["U-1", "U-2"]), approved_by(["U-1"])])
  expect batch.next_round() == [request(:staff, ["U-1", "U-2"])]
  batch.answer(:staff, "U-1", :missing)
  batch.answer(:staff, "U-2", :found("sales"))
  expect batch.next_round() == [request(:departments, ["sales"])]
  batch.answer(:departments, "sales", :found("Sales"))
  no_payee = Problem { field: "payee", message: "doesn't exist", key: "U-1" }
  expect batch.finish() == [:invalid([no_payee], []), :invalid([no_approver, no_payee], [])]
}

test "known answers can settle the need either way" {
  (_, known) = one_of_three().finish_with_known()
  expect known.answers.size == 4
  invoices: List<Invoice> = [approved_by(["U-3", "U-2"]), approved_by(["U-1", "U-1"])]
  var batch = Batch.with_known(invoice_rules(), invoices, known, 1050)
  expect batch.next_round() is none
  expect batch.finish() == [:valid, :invalid([no_approver], [])]
}

test "a key that's known to exist doesn't stop the others from being asked and waited for" {
  (_, known) = one_of_three().finish_with_known()
  var batch = Batch.with_known(invoice_rules(), [approved_by(["U-2", "U-4"])], known, 1050)
  expect batch.next_round() == [request(:staff, ["U-4"])]
  expect batch.next_round() is none
  batch.answer(:staff, "U-4", :found("legal"))
  expect batch.next_round() == [request(:departments, ["legal"])]
  batch.answer(:departments, "legal", :missing)
  expect batch.finish() == [:invalid([legal_is_unknown], [])]
}

test "a lookup that wasn't completed is a gap, whether the other key exists or not" {
  other = each(Answer<Text>.found("sales"), Answer<Text>.missing)
  cause = each(Cause.failed(Frozen.of("timed out")), Cause.unanswered)
  var batch = Batch.new(invoice_rules(), [approved_by(["U-1", "U-2"])])
  expect batch.next_round() == [request(:staff, ["U-1", "U-2"])]
  batch.answer(:staff, "U-1", other)
  if cause is :failed(reason) { batch.answer(:staff, "U-2", :failed(reason.value)) }
  expect batch.next_round() is none
  lookup = Lookup<Source> { kind: :staff, key: "U-2" }
  expect batch.finish() == [:unverifiable([Gap { field: "approvers", lookup, cause }])]
}

test "it's a gap even if another key exists and no stage follows" {
  var rules = Rules<Invoice, Source, Text>.new(max_keys: 2)
  _ = rules.look_up(rules.field("approvers"), :staff, approver_ids, :any_present("has none"))
  var batch = Batch.new(rules, [approved_by(["U-1", "U-2"])])
  expect batch.next_round() == [request(:staff, ["U-1", "U-2"])]
  batch.answer(:staff, "U-1", :found("sales"))
  lookup = Lookup<Source> { kind: :staff, key: "U-2" }
  expect batch.finish() == [:unverifiable([Gap { field: "approvers", lookup, cause: :unanswered }])]
}
