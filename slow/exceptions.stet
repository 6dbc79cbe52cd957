// Upholds a long listing's appeal on the built server, once its term has 12,000 exceptions. Winning
// those takes minutes, so the gate doesn't run this. README.md says how to.
import tasks
import web
import ../test/client { Listing, appeal, character, submit, uphold }

const exception_count = 12_000

fn win(staff: web.Client, appealed: Listing) {
  if uphold(staff, appealed).status != "published" { panic("it isn't published") }
}

fn main() {
  server = client.start()
  admin = client.log_in_as_admin()
  sellers = ["ann", "bob", "cho"].map(name => client.join(name))
  client.restrict(admin, "コーチ", "brand")

  appealed = tasks.map_index(exception_count, max_tasks: 16, number => {
    phrase = "こちらの{character(0x4e00 + number)}"
    appeal(sellers[number % 3], submit(sellers[number % 3], "シャツ", phrase), phrase)
  })

  for listing in appealed { win(admin, listing) }

  // The second has the most letters.
  for filler in ["綿の青いシャツです。数回着ました。", "㌕"] {
    typed = "こちらは{filler.repeat(5_000)}".char_list()
    description = typed[..5_000].map(c => "{c}").join("")
    submitted_at = Clock.monotonic()
    held = submit(sellers[0], "シャツ", description)
    screening = Clock.monotonic() - submitted_at

    open = appeal(sellers[0], held, none)
    ruled_at = Clock.monotonic()
    win(admin, open)
    ruling = Clock.monotonic() - ruled_at
    Console.print("{filler}: screening took {screening}, and upholding {ruling}")
    if ruling > screening * 3 { panic("upholding takes much longer than screening") }
  }

  client.stop(server)
}
