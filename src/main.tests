// These tests run the real main on a simulated machine.
import random
import server/scenarios { CommandResult, run_command, start_command, write_file }
import ./audit
import ./claim_drafts

const examples = embed "../examples/"

// The text of a file in examples/.
fn example(path: Str) -> Text {
  (_, bytes) = examples.first_where(((file, _)) => file == path) else panic("it's an example")
  bytes.utf8_lossy()
}

const bakery = example("bakery.json")
const bakery_statement = example("bakery.txt")

fn with_tool(scene: fn()) {
  scenarios.run(main, autostart: false, files: [("bakery.json", bakery)], scene)
}

// Checks that an example's claim gives the statement that's beside it.
fn expect_example(name: Str, options: Str = "") {
  with_tool(() => {
    write_file("claim.json", example("{name}.json"))
    expect run_command("claim.json {options}") == CommandResult { stdout: example("{name}.txt") }
  })
}

test "the examples in README.md are settled" with scenarios {
  expect_example(each("shop", "bakery"))
}

test "a shared category is divided by what each policy would pay for it alone" with scenarios {
  expect_example(each("sharing/limit-forces-a-handover", "sharing/different-deductibles"))
}

test "policies with equal deductibles each have an equal part, whoever is first" with scenarios {
  variant =
    each("", "-reversed", "-revised", "-unequal-cover", "-category-limits", "-three-policies")
  expect_example("sharing/equal-deductibles{variant}")
}

test "what's taken over from an insurer goes to its unpaid categories in proportion"
    with scenarios {
  expect_example(each("sharing/taken-over", "sharing/taken-over-revised"))
}

test "an insurer at its limit pays as it would alone, beside one with no limit" with scenarios {
  expect_example("sharing/limit-and-category-limit")
}

test "a policy that would pay nothing comes after those with an equal deductible" with scenarios {
  expect_example(each("sharing/one-pays-nothing", "sharing/one-pays-nothing-with-a-limit"))
}

test "a policy that would pay nothing comes after a smaller deductible that's absorbed"
    with scenarios {
  expect_example("sharing/absorbed-first")
}

test "policies with the same terms pay the same, beside one that would pay nothing" with scenarios {
  expect_example(each("sharing/same-terms", "sharing/same-terms-revised"))
}

test "a policy that would pay nothing has none of an equal deductible that's moved" with scenarios {
  expect_example("sharing/no-limits")
}

test "each absorbed deductible is spread by what was over the limits before any" with scenarios {
  expect_example(each("sharing/both-absorb", "sharing/three-absorb"))
}

test "an unrelated policy that may absorb changes nothing for a later one" with scenarios {
  expect_example("sharing/unrelated-policy-absorbs")
}

test "what's released is settled under the same limits and the same deductible" with scenarios {
  expect_example(each("replacement/receipts", "replacement/absorbed"))
}

test "a later policy gets what's left of its own kind of loss" with scenarios {
  expect_example(each("replacement/later-policy-pays", "replacement/later-policy-gets-value"))
}

test "a depreciated-value policy that shares only pays more to help the customer" with scenarios {
  expect_example(each("replacement/shared", "replacement/taken-over"))
}

test "damage under other policies doesn't bill insurers their own deductible" with scenarios {
  expect_example("replacement/unrelated-damage")
}

test "a later policy doesn't pay the deductible of one with no limits" with scenarios {
  expect_example("replacement/deductible-not-passed-on")
}

test "an item that releases nothing shows its part of what's over a limit" with scenarios {
  expect_example("replacement/over-limit-on-each-item")
}

// This records what the program does, which falls short of the rule in NOTES.md.
test "the known limit is as README.md describes it" with scenarios {
  expect_example("replacement/known-limit")
}

test "an earlier statement shows what was then held back" with scenarios {
  with_tool(() => {
    write_file("claim.json", example("replacement/receipts.json"))
    expect run_command("claim.json --revision 0")
      == CommandResult { stdout: example("replacement/receipts-first.txt") }
  })
}

test "replacing the bakery's oven costs Keystone nothing" with scenarios {
  with_tool(() => {
    write_file(
      "claim.json",
      bakery
        .replace(`"limit": 50000,`, `"limit": 50000, "pays_replacement_cost": true,`)
        .replace(
          "\n  ]\n}",
          `, {"note": "New oven", "changes": [{"name": "Deck oven", "replaced_for": 13200}]}]}`,
        ),
    )
    expect run_command("claim.json").stdout
      .ends_with("Extra payment due from Harbor: 3,300.00\nExtra payment due from Keystone: 0.00\n")
  })
}

// Replacing the stock draws the first policy's limit away from the tools, and leaves less of the
// stock's value to the second.
test "what's due if the rest is replaced can be negative" with scenarios {
  claim_text = """
    \{"event": "Flood", "policies": [
      \{"name": "A", "order": 1, "covers": ["stock", "tools"], "limit": 100, "deductible": 0,
       "absorbs_deductible": false, "pays_replacement_cost": true},
      \{"name": "B", "order": 2, "covers": ["stock"], "deductible": 0, "absorbs_deductible": false}
    ], "items": [
      \{"name": "Flour", "category": "stock", "replacement_cost": 300, "depreciation": 200},
      \{"name": "Mixer", "category": "tools", "replacement_cost": 100}
    ]}
    """
  with_tool(() => {
    write_file("claim.json", claim_text)
    expect run_command("claim.json").stdout
      .contains("Due if the rest is replaced    0.00  -25.00\n")
  })

  expect_example("replacement/negative-if-replaced")
}

test "a replacement is a mistake if no policy pays replacement cost" with scenarios {
  with_tool(() => {
    write_file(
      "claim.json",
      example("replacement/shared.json").replace(`cost": true`, `cost": false`),
    )
    expect run_command("claim.json") == CommandResult {
      exit_code: 1,
      stderr: `allocate: claim.json: revision 1: item "Oven" has replaced_for, but no policy has "pays_replacement_cost": true`
        + "\n",
    }
  })
}

test "the allowance is a percentage of what's paid, and follows each revision" with scenarios {
  expect_example(each("cleanup/rounded-up", "cleanup/revised", "cleanup/nothing-paid"))
}

test "the allowance counts toward the policy limit" with scenarios {
  expect_example("cleanup/within-limit")
}

test "each insurer has its own allowance" with scenarios {
  expect_example(each("cleanup/shared", "cleanup/later-policy"))
}

test "what's due if the rest is replaced includes the allowance" with scenarios {
  expect_example("cleanup/held-back", "--revision 0")
}

test "a rate of 0 adds nothing to the statement" with scenarios {
  expect_example("cleanup/zero-rate")
}

test "a rate above 100 is a mistake in the file" with scenarios {
  with_tool(() => {
    write_file(
      "claim.json",
      example("cleanup/zero-rate.json").replace(`percent": 0`, `percent": 100.5`),
    )
    expect run_command("claim.json") == CommandResult {
      exit_code: 1,
      stderr: `allocate: claim.json: "policies[0].cleanup_percent": must be from 0 to 100` + "\n",
    }
  })
}

test "an allowance stops at the policy limit, and no later policy pays the rest" with scenarios {
  with_tool(() => {
    write_file(
      "claim.json",
      example("cleanup/later-policy.json")
        .replace(`"order": 1,`, `"order": 1, "limit": 9100, "cleanup_percent": 20,`),
    )
    printed = run_command("claim.json").stdout
    expect printed.contains("Clean-up rate                         20%    12.25%\n")
    expect printed.contains("Clean-up allowance               1,100.00    287.88\n")
    expect printed.ends_with(
      "Payment due from Harbor: 9,100.00\nPayment due from Keystone: 2,637.88\n"
    )
  })
}

test "the largest loss can have the largest allowance, and be withdrawn" with scenarios {
  claim_text = """
    \{"event": "Flood", "policies": [
      \{"name": "A", "order": 1, "covers": ["stock"], "deductible": 0, "absorbs_deductible": false,
       "cleanup_percent": 100}
    ], "items": [
      \{"name": "Flour", "category": "stock", "replacement_cost": 92233720368547758.07}
    ], "revisions": [
      \{"note": "Withdrawn", "changes": [\{"name": "Flour", "replacement_cost": 0}]}
    ]}
    """
  twice = "184,467,440,737,095,516.14"
  with_tool(() => {
    write_file("claim.json", claim_text)
    expect run_command("claim.json --revision 0").stdout.ends_with("due from A: {twice}\n")
    expect run_command("claim.json").stdout.ends_with("Overpaid by A: {twice}\n")
  })
}

test "an earlier statement can be printed again, as it was before later revisions" with scenarios {
  with_tool(() => {
    (unrevised, _) = bakery.cut_text(",\n  \"revisions\"")
    write_file("first.json", unrevised + "}")
    first = run_command("first.json")
    expect first.stdout.ends_with(
      "Payment due from Harbor: 15,311.17\nPayment due from Keystone: 3,228.82\n"
    )
    expect run_command("bakery.json --revision 0") == first
    expect run_command("bakery.json --revision 2").stdout == bakery_statement
    expect run_command("bakery.json --revision 3") == CommandResult {
      exit_code: 2,
      stderr: "allocate: there's no revision 3: the file has 2 revisions\n",
    }

    expect run_command("bakery.json --revision -1").exit_code == 2
  })
}

test "every statement of a random file has the right figures" (seed: u64) with scenarios {
  var rng = random.new(seed)
  draft = claim_drafts.draw(edit rng)
  with_tool(() => {
    write_file("claim.json", draft.file)
    for number, items in draft.versions {
      printed = run_command("claim.json --revision {number}")
      expect printed.exit_code == 0 and printed.stderr == ""
      audit.expect_rules(printed.stdout, draft.policies, items)
      audit.expect_settlement(printed.stdout, draft.policies, items)
      audit.expect_held_back(printed.stdout, draft.policies, items)
      audit.expect_allowances(printed.stdout, draft.policies)
      audit.expect_payments(printed.stdout, draft.policies, draft.versions[..number + 1])
      if number > 0 {
        audit.expect_revised(printed.stdout, draft.policies, draft.versions[number - 1], items)
      }

      if number == draft.versions.size - 1 { expect run_command("claim.json") == printed }
    }
  })
}

test "a lower cost is shown as an overpayment" with scenarios {
  with_tool(() => {
    write_file("lower.json", bakery.replace("13200", "10000"))
    expect run_command("lower.json --revision 1").stdout
      .ends_with("Overpaid by Harbor: 1,369.76\nOverpaid by Keystone: 130.24\n")
  })
}

test "a revision that confirms a cost makes nothing due" with scenarios {
  with_tool(() => {
    write_file("same.json", bakery.replace("13200", "12000"))
    printed = run_command("same.json --revision 1").stdout
    expect printed.contains("This revision leaves every item as it was.")
    expect printed.ends_with(
      "Extra payment due from Harbor: 0.00\nExtra payment due from Keystone: 0.00\n"
    )
  })
}

test "a withdrawn item stays on the statement, and a percentage follows its cost" with scenarios {
  expect_example("revisions/withdrawn")
}

test "a revision that changes no item says so" with scenarios {
  expect_example("revisions/unchanged")
}

test "a category that's neither covered nor listed as uninsured is a mistake" with scenarios {
  claim_text = """
    \{"event": "Flood", "policies": [
      \{"name": "Harbor", "order": 1, "covers": ["stock"], "deductible": 250.00,
       "absorbs_deductible": false}
    ], "items": [\{"name": "Flour", "category": "stok", "replacement_cost": 1000.00}]}
    """
  with_tool(() => {
    write_file("claim.json", claim_text)
    expect run_command("claim.json") == CommandResult {
      exit_code: 1,
      stderr: `allocate: claim.json: item "Flour": no policy covers "stok". If that's right, list it under "uninsured"`
        + "\n",
    }
  })
}

test "a mistake in a later revision stops an earlier statement too" with scenarios {
  with_tool(() => {
    write_file(
      "claim.json",
      example("revisions/unchanged.json").replace(
        `"Recount", "changes": [{"name": "Flour"`,
        `"Quote", "changes": [{"name": "Freezer"`,
      ),
    )
    expect run_command("claim.json --revision 0") == CommandResult {
      exit_code: 1,
      stderr: `allocate: claim.json: revision 1: no item is named "Freezer"` + "\n",
    }
  })
}

test "asking for a revision after the last exits with 2" with scenarios {
  with_tool(() => {
    write_file("claim.json", example("revisions/unchanged.json"))
    expect run_command("claim.json --revision 2") == CommandResult {
      exit_code: 2,
      stderr: "allocate: there's no revision 2: the file has 1 revision\n",
    }
  })
}

test "a mistake in the file exits with 1, and prints no settlement" with scenarios {
  with_tool(() => {
    write_file("bad.json", bakery.replace("3150.40", "-3150.40"))
    expect run_command("bad.json") == CommandResult {
      exit_code: 1,
      stderr: "allocate: bad.json: \"items[0].replacement_cost\": can't be negative\n",
    }
  })
}

test "a missing file or a wrong command line exits with 2" with scenarios {
  with_tool(() => {
    expect run_command("x")
      == CommandResult { exit_code: 2, stderr: "allocate: \"x\": no such file or folder\n" }
    expect run_command("").exit_code == 2
    expect run_command("--help").stdout.contains("usage")
  })
}

test "a name can't forge a line of the statement, or control the terminal" with scenarios {
  with_tool(() => {
    write_file(
      "odd.json",
      bakery.replace(each("Flood", "Flour", "Harbor", "stock", "Stock count"), `x\n\u001b[2J`),
    )
    printed = run_command("odd.json").stdout
    expect printed.lines().size == bakery_statement.lines().size and not printed.contains("\u{1b}")
  })
}

test "a reader that goes away ends the tool with 141" with scenarios {
  with_tool(() => {
    process = start_command("bakery.json")
    process.close_output()
    expect process.wait_for_exit(1m) == 141
  })
}
