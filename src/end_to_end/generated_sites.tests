// Single releases with generated links, redirects and faults.
import server/scenarios { Peers, remove_file, run_command, write_file }
import ../main { with_tool }
import ../model
import ../releases { Draft, Form, write_release }
import ../stand_ins { StandIns }
import ./runs {
  expect_circle, expect_done, finished_in, no_record_of, rehearsal_at_origin, site_texts, tool,
}

with scenarios
with Peers = StandIns {}

type Node = Int where 0 <= it < 5

type Links = List<(Node, Node)> where it.size <= 10

fn drafts_of(
  links: Links,
  nodes: [Int],
  revision: Int,
  is_bilingual: [Bool; 5],
  forms: [Form; 5],
) -> List<Draft> {
  nodes.map(node => Draft {
    address: "/{node}",
    links: links.filter(link => link.0 == node).map(link => "/{link.1}"),
    revision,
    welsh_revision: if is_bilingual[node] { revision } else { none },
    form: forms[node],
  })
}

test "just the pages that don't lead to a failure go live, and a rollback undoes them" (
  old_links: Links,
  new_links: Links,
  old_count: Node,
  is_bilingual: [Bool; 5],
  forms: [Form; 5],
  withheld: Node?,
) {
  set_time_limit(120s)
  with_tool(() => {
    nodes = List.filled_by(5, node => node)
    write_release(
      "old",
      drafts_of(
        old_links.filter(link => link.1 < old_count),
        nodes[..old_count],
        1,
        is_bilingual,
        forms,
      ),
    )
    write_release("new", drafts_of(new_links, nodes, 2, is_bilingual, forms))
    expect_done("publish old")
    before = site_texts()

    var is_held = nodes.map(node => withheld == node)
    for _ in nodes {
      for (from, to) in new_links {
        if is_held[to] { is_held[from] = true }
      }
    }

    Peers.withheld_text = withheld.map(node => "new/{node}.{forms[node].extension}")
    run = tool("publish new")
    expect run.exit_code == if withheld is none { 0 } else { 1 }
    for node in nodes {
      expect Peers.text_at("/{node}").starts_with("2 ") == not is_held[node]
      expect finished_in(run.stdout).has("/{node}") == not is_held[node]
    }

    if is_held.has(false) {
      expect_done("rollback new")
    } else {
      expect tool("rollback new") == no_record_of("new")
    }

    expect site_texts() == before
  })
}

type Damage = missing | not_utf8 | bad_links

test "whichever files are damaged, a rehearsal names each and foretells the run" (
  links: Links,
  is_bilingual: [Bool; 5],
  damage: [Damage?; 5],
) {
  set_time_limit(120s)
  with_tool(() => {
    drafts = drafts_of(links, [0, 1, 2, 3, 4], 1, is_bilingual, [Form.anchor; 5])
    write_release("r", drafts, [("/old", "/0")])
    if each(true, false) { expect_done("publish r") }

    var problems = List<Text>()
    for node, kind in damage {
      file = "r/{node}.html"
      match kind {
        none => {}
        some(:missing) => {
          remove_file(file)
          problems.push("  /{node} can't be read: {file}: no such file or folder")
        }
        some(:not_utf8) => {
          write_file(file, [0xe9])
          problems.push("  /{node} is in {node}.html, which isn't UTF-8")
        }
        some(:bad_links) => {
          write_file(file, `<a href="/2%"><a href="/x"><a href="/0"><a href="/1%">`)
          problems.append([
            "  /{node} has a link that can't be resolved: /1%",
            "  /{node} has a link that can't be resolved: /2%",
            "  /{node} leads to /x, which isn't on the site",
          ])
        }
      }
    }

    rehearsed = rehearsal_at_origin("r")
    (effects, listed) = rehearsed.stdout.cut_text("Problems:\n")
    expect (listed else "") == problems.map(line => "{line}\n").join("")

    run = tool("publish r")
    not_held = effects.lines()[1..].filter(line => not line.starts_with("  hold "))
    expect finished_in(run.stdout).sorted() == finished_in(not_held.join("\n"))
    expect run.exit_code == rehearsed.exit_code
  })
}

test "a release is refused whole just if its own redirects make a circle" (targets: [Node?; 5]) {
  with_tool(() => {
    var drafts = List<Draft>(), redirects = List<(Str, Str)>()
    addresses = ["/0", "/1", "/2", "/3", "/4"]
    for at, target in targets {
      match target {
        some(node) => redirects.push((addresses[at], addresses[node]))
        none => drafts.push(Draft { address: addresses[at] })
      }
    }

    circle = model.in_circles(releases.written_release("r", drafts, redirects))
    for run in [run_command("plan r"), tool("publish r")] {
      if circle.is_empty() { expect run.exit_code == 0 } else { expect_circle(run, circle) }
    }

    expect circle.is_empty() or (Peers.version() == 0 and Peers.drafts.is_empty())
  })
}
