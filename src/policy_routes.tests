import json
import server/scenarios
import ./samples
import ./scenes { filing, new_cast, with_server }

test "an administrator defines each complaint's policy, and any member reads it" with scenarios {
  with_server(() => {
    cast = new_cast()
    policy = json.encode(samples.policy())
    expect cast.customer.get("/policies/not_received").body == policy
    expect cast.customer.get("/policies/unauthorized").int_at("merchant.size") == 0
    expect cast.merchant.put("/policies/unauthorized", policy).status() == 403
    expect cast.admin.put("/policies/bad_weather", policy).status() == 404
  })
}

test "a policy that needs no evidence, or that one side could never answer, is refused"
    with scenarios {
  with_server(() => {
    cast = new_cast()
    customer = `[{"name":"lost in transit","kinds":["carrier_statement"]}]`
    for (right, wrong) in [
      (`["signed_receipt"]`, `[]`),
      (`["signed_receipt"]`, `["invoice","invoice"]`),
      (`["signed_receipt"]`, `["hearsay"]`),
      (customer, `[]`),
    ] {
      policy = json.encode(samples.policy()).replace(right, wrong)
      expect cast.admin.put("/policies/not_received", policy).status() == 400
    }
  })
}

test "a dispute keeps the policy under which it was opened" with scenarios {
  with_server(() => {
    cast = new_cast()
    earlier = cast.dispute(100)
    expect cast.admin.put("/policies/not_received", `{"merchant":[],"customer":[]}`).status() == 200
    expect cast.customer.get(earlier).json_at("policy") == json.encode(samples.policy())
    expect cast.try_to_dispute(100).int_at("policy.merchant.size") == 0
  })
}

test "a dispute starts with the policy of its own complaint" with scenarios {
  with_server(() => {
    cast = new_cast()
    for complaint in Complaint.all {
      policy = Policy { ..samples.policy(), days_to_respond: Int(complaint) + 1 }
      cast.define_policy(complaint.name, policy)
    }

    original = cast.again("original")
    for complaint in Complaint.all {
      opened = if complaint == :billed_twice {
        cast.try_to_name(original.order)
      } else {
        cast.customer.post("/orders/{cast.order}/disputes", filing(100, complaint.name))
      }

      expect opened.text_at("complaint") == complaint.name
      expect opened.int_at("policy.days_to_respond") == Int(complaint) + 1
    }
  })
}
