// A hold stops the survey just when it can't be sure of reaching its documents.
import server/scenarios { CommandResult, run_command }
import ../main { with_records }
import ./commands { refusal, section }

test "a hold that matches nothing stops the survey" with scenarios {
  with_records(["Acme/2010/a"], ["hold for the enquiry: Acme Ltd"], () => {
    expect run_command("t s")
      == refusal("s:4: this hold matches nothing, so it would protect nothing")
  })
}

test "a hold that reaches a folder which can't be listed stops the survey" with scenarios {
  tree = ["Acme/2010/x/a", "Acme/2010/x!", "Birch/2010/a", "Birch/2011/l -> ../../Acme/2010"]
  hold = each("Acme", "Acme/2010/x/a", "Birch/2011", "Birch/2011/l/x/a", "**/a")
  with_records(tree, ["hold: {hold}"], () => {
    expect run_command("t s") == refusal(
      "s:4: this hold reaches Acme/2010/x/, which can't be read and may link to any other document"
    )
  })
}

test "a hold on an unlisted folder stops the survey, though it's kept forever too" with scenarios {
  with_records(["Acme/2010/a", "Acme/2010!"], ["keep forever: Acme", "hold: Acme"], () => {
    expect run_command("t s").stderr.starts_with("disposal: s:5: this hold reaches Acme/2010/,")
  })
}

test "a hold that could match behind a link to an unlisted folder stops the survey" with scenarios {
  tree = ["Acme/2010/a", "Acme/2010!", "Birch/2010/books/a", "Birch/2011/books -> ../../Acme/2010"]
  with_records(tree, ["hold: Birch/*/books/a"], () => {
    expect run_command("t s").stderr.contains("this hold reaches Acme/2010/,")
  })
}

test "a held file that can't be opened hides no links, so the survey goes on" with scenarios {
  with_records(["Acme/2010/a", "Acme/2010/a!", "Birch/2010/a"], ["hold: Acme"], () => {
    expect section("Folders") == ["12 B  1 file  Birch/"]
  })
}

const renamed = [
  "Acme/2009-10/lease.pdf",
  "Acme/2014/lease.pdf -> ../2010/lease.pdf",
  "Acme/2015/prior -> ../2014",
]

fn broken_link_refusal(path: Str) -> CommandResult {
  refusal("s:4: this hold reaches {path}, a broken link whose document could be anywhere")
}

test "a hold that reaches a broken link stops the survey" with scenarios {
  hold = each("Acme/2014", "Acme/2015", "Acme/2015/prior/lease.pdf", "**/prior")
  with_records(renamed, ["hold: {hold}", "keep forever: Acme/2014"], () => {
    expect run_command("t s") == broken_link_refusal("Acme/2014/lease.pdf")
    expect run_command("t s --why Acme/2009-10") == broken_link_refusal("Acme/2014/lease.pdf")
  })
}

test "a hold whose path goes on through a broken link stops the survey" with scenarios {
  tree = ["Acme/2009-10/ledger", "Acme/2014/books -> ../2010", "Acme/2015/books/ledger"]
  hold = each("Acme/2014/books/ledger", "Acme/*/books/ledger", "**/books/**/ledger")
  with_records(tree, ["hold: {hold}"], () => {
    expect run_command("t s") == broken_link_refusal("Acme/2014/books")
  })
}

test "a broken link that no hold reaches only needs attention" with scenarios {
  line = each("", "keep forever: Acme/2014", "hold: Birch/2011", "hold: **/deeds")
  tree = ["Birch/2011/deeds", "Birch/2011/l -> ../../Acme/2014/a", "Acme/2014/a"]
  with_records(renamed[..] + tree, [line], () => {
    expect section("Folders").any(row => row.ends_with("  Acme/2009-10/"))
    expect section("Needs attention") == ["a broken link  Acme/2014/lease.pdf"]
    expect run_command("t s").exit_code == 1
    expect not run_command("t s").stdout.contains("Warning")
  })
}
