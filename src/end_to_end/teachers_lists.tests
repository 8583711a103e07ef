// The lists that a run saves for teachers. lists.tests has more on their lines.
import server/scenarios {
  Behavior, Peers, main_host, read_file, set_peer_behavior, wait, write_file,
}
import ../fake_service { mark, new_service }
import ./helpers/commands { lines, run_apply, with_export, write_export }
import ./helpers/folder { list_for }
import ./helpers/scenes { with_switch }

with scenarios
with Peers = new_service()

test "the new teacher hears of arrivals and unmatched marks, and a later run keeps them" {
  with_switch(() => {
    Peers.assign("alg-1", "a2", "Project")
    Peers.grade("ann", "alg-1", mark("a2", "B+", "Late"))
    Peers.grade("ann", "alg-1", mark("deleted", "2"))
    expect run_apply().exit_code == 0

    wait(24h)
    write_export(["ann,alg-2", "bo,alg-2"])
    expect run_apply().exit_code == 0

    reason = "from ALG-1 (alg-1). No assignment here has that title and total."
    expect list_for("alg-2") == lines([
      "ALG-2 (alg-2), Teacher of alg-2",
      "",
      "Arrivals",
      "  2027-03-02  BO (bo)",
      "  2027-03-01  ANN (ann), from ALG-1 (alg-1)",
      "",
      "Marks that weren't copied",
      "  2027-03-01  ANN (ann), Project (out of 10): B+ \"Late\", {reason}",
      "  2027-03-01  ANN (ann), assignment deleted: 2, {reason}",
    ])
  })
}

test "an arrival is listed as soon as the student is in the class, and no sooner" {
  with_switch(() => {
    path = "/sections/alg-2/students/ann"
    set_peer_behavior("classroom", Behavior { path, response: :status(409) })
    expect run_apply().exit_code == 1 and not list_for("alg-2").contains("ANN")

    set_peer_behavior("classroom", Behavior {})
    Peers.ignore_marks("b1", 500)
    expect run_apply().exit_code == 1 and list_for("alg-2").contains("ANN")
  })
}

test "a student who is still in the class isn't listed as having dropped it" {
  Peers.grade("ann", "alg-1", mark("a1", "7"))
  with_export(["-,alg-1"], () => {
    Peers.refuse_removals(403)
    expect run_apply().exit_code == 1

    // The office sees that her row was missing, and puts it back.
    write_export(["ann,alg-1"])
    wait(10m)
    expect run_apply().exit_code == 0
    expect list_for("alg-1") == lines([
      "ALG-1 (alg-1), Teacher of alg-1",
      "",
      "Marks saved for a drop that was undone or isn't finished",
      "  2027-03-01  ANN (ann), assignment a1: 7",
    ])
  })
}

test "a list that can't be saved is reported, and the others are saved" {
  with_export(["ann,alg-1", "bo,alg-2"], () => {
    write_file("report/teachers/t-alg-1.txt/in-the-way", "")
    run = run_apply()
    expect run.exit_code == 1 and run.stderr.contains("can't save a teacher's list")
    expect list_for("alg-2").contains("BO")
  })
}

test "teachers whose ids differ only in case each get a list, on a disk that ignores case" {
  Peers.set_teacher("alg-1", "Diaz")
  Peers.set_teacher("alg-2", "diaz")
  with_export(["ann,alg-1", "bo,alg-2"], () => {
    main_host().edit_disk(disk => disk.ignores_case = true)
    expect run_apply().exit_code == 0
    expect read_file("report/teachers/Diaz.txt") is some(first) and first.contains("ANN")
    expect read_file("report/teachers/diaz+2.txt") is some(second) and second.contains("BO")
  })
}

test "a teacher whose id is too long for a file name gets a list" {
  Peers.set_teacher("alg-1", "Ж".repeat(45))
  with_export(["ann,alg-1"], () => {
    expect run_apply().exit_code == 0
    name = "%D0%96".repeat(45).first_bytes(251) + ".txt"
    expect read_file("report/teachers/{name}") is some(list) and list.contains("ANN")
  })
}
