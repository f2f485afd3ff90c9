// Which paths a report lists.
import server/scenarios { run_command }
import ./helpers { Explanation, finding_text, more_paths, one_broken, shortened_to, with_release }

const lengthened_to_12 = Explanation {
  change: "The maximum length was 10, and is now 12.",
  consequence: "Old clients may receive text longer than 10 characters, which they don't expect.",
}

test "paths round a recursive type don't crowd out a deeper use of it" with scenarios {
  ways_back = List.filled_by(19, at => "back{at + 1}?: P").join(", ")
  text = "type Q = \{ v: text(..10), {ways_back} }" + `
    type P = { q: Q }
    operation save { request: { near: P, far: { a: { b: { c: P } } } }, response: {} }
    `
  finding = finding_text(["request.near.q.v", "request.far.a.b.c.q.v", more_paths], shortened_to(8))
  with_release(text, text.replace("..10", "..8"), () => {
    expect run_command("old new") == one_broken("save", finding)
  })
}

test "a low limit is filled with paths through choices and lists" with scenarios {
  text = `
    type Customer = { profile: Profile }
    type Profile = { postcode: text(..10), referrer?: Customer }
    operation get_order {
      request: {}
      response: {
        buyer: Customer
        status: choice { pending, shipped: { parcels: list of { to: Customer } } }
      }
    }
    `
  paths: List<Text> = [
    "response.buyer.profile.postcode", "response.status<shipped>.parcels[].to.profile.postcode",
  ]
  limit = each(1, 2)
  finding = finding_text(paths[..limit] + [more_paths], lengthened_to_12)
  with_release(text, text.replace("..10", "..12"), () => {
    expect run_command("old new --max-paths {limit}") == one_broken("get_order", finding)
  })
}

test "every use is listed on both sides, when the limit has room for them" with scenarios {
  text = `
    type Customer = { profile: Profile }
    type Profile = {
      postcode: text(1..10), referrer?: Customer, partner?: Customer, manager?: Customer
    }
    type Order = {
      buyer: Customer
      gift?: { lines: list of { to: Customer } }
      return?: { boxes: list of { label: { from: Customer } } }
    }
    operation save_order { request: Order, response: Order }
    `
  uses: List<Text> = ["buyer", "gift.lines[].to", "return.boxes[].label.from"]
  requests = finding_text(
    uses.map(path => "request.{path}.profile.postcode") + [more_paths],
    Explanation {
      change: "The minimum length was 1, and is now 2.",
      consequence: "Old clients may send text shorter than 2 characters, which the service will refuse.",
    },
  )
  responses = finding_text(
    uses.map(path => "response.{path}.profile.postcode") + [more_paths],
    lengthened_to_12,
  )
  with_release(text, text.replace("1..10", "2..12"), () => {
    expect run_command("old new --max-paths 4") == one_broken("save_order", requests + responses)
  })
}

// A profile leads to some linked types, and they only lead back to it through its account.
fn linked_accounts(request: Str, count: Int) -> Text {
  var text = "operation save \{ request: {request}, response: \{} }\n"
    + `type Account = { profile: Profile } type Profile = { bio: text(..10), home?: T0 }`
  for id in 0..count {
    links = [1, 2, 3].map(at => "link{at}?: T{(id * 3 + at) % count}").join(", ")
    text.add("\ntype T{id} = \{ owner?: Account, {links} }")
  }

  text
}

test "a huge --max-paths lists the few paths that there are" with scenarios {
  count = each(20, 900)
  (request, uses): (Text, List<Text>) = each(
    ("Account", ["request"]),
    (`{ mine: Account, shared?: list of Account }`, ["request.mine", "request.shared[]"]),
  )
  text = linked_accounts(request, count)
  finding = finding_text(uses.map(path => "{path}.profile.bio") + [more_paths], shortened_to(5))
  with_release(text, text.replace("..10", "..5"), () => {
    expect run_command("old new --max-paths 1000000000") == one_broken("save", finding)
  })
}
