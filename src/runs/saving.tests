// How the books get into --out: all at once, and without changing who may read the folder.

import file_details
import server/scenarios {
  CommandResult, check_all_or_nothing, check_concurrent, main_host, read_file, remove_file,
  run_command, write_file,
}
import system { Disk, Fs }
import unix { FileControl, FileInfo }
import ../main { example, first_quarter, page_count, with_files }

const staff = 50

fn make_empty_out() {
  write_file("out/placeholder", "")
  remove_file("out/placeholder")
}

fn make_out_with(mode: Int, group: Int, user: Int? = none) {
  make_empty_out()
  main_host().edit_disk(disk => with Fs, Disk, FileInfo, FileControl = edit disk {
    file_details.chown("out", user, group) catch e { panic("{e}") }
    file_details.chmod("out", mode) catch e { panic("{e}") }
  })
}

fn mode_and_group(path: Path) -> (Int, Int) {
  main_host().edit_disk(disk => with FileInfo = edit disk {
    :ok(found) = FileInfo.stat(:path(path), false) else panic("it's missing")
    (found.mode, found.group)
  })
}

test "a folder that's in use is left alone" with scenarios {
  with_files(example, () => {
    expect run_command("{first_quarter} --out in") == CommandResult {
      exit_code: 3,
      stderr: "can't write in: it already exists. --out has to be a new or empty folder\n",
    }

    expect read_file("in/catalog.csv") == example.catalog
  })
}

test "a second run leaves the first one's books alone" with scenarios {
  with_files(example, () => {
    expect run_command("{first_quarter} --out out").exit_code == 0
    first_book = read_file("out/customers/corner.html")
    write_file("in/contracts.csv", "id")
    expect run_command("{first_quarter} --out out") == CommandResult {
      exit_code: 3,
      stderr: "can't write out: it already exists. --out has to be a new or empty folder\n",
    }

    expect read_file("out/customers/corner.html") == first_book and page_count() == 4
  })
}

test "an empty folder keeps its group and its mode" with scenarios {
  (mode, group) = each((0o750, staff), (0o2770, staff), (0o755, 0))
  with_files(example, () => {
    make_out_with(mode, group)
    expect run_command("{first_quarter} --out out").exit_code == 0
    expect mode_and_group("out") == (mode, group)
    expect read_file("out/representatives/luna.confidential.html") is not none
  })
}

test "what a power cut left beside the folder isn't taken for the new books" with scenarios {
  with_files(example, () => {
    make_out_with(0o750, staff)
    write_file(".partial-tree-of-out/.partial-tree-1/customers/luna.html", "")
    expect run_command("{first_quarter} --out out").exit_code == 0
    expect mode_and_group("out") == (0o750, staff)
  })
}

test "an empty folder works on a disk that has no modes" with scenarios {
  with_files(example, () => {
    main_host().edit_disk(disk => { disk.fixed_mode = 0o755 })
    make_empty_out()
    expect run_command("{first_quarter} --out out").exit_code == 0
  })
}

test "a folder that can't be kept as it is gets no books, and a new one inside it does"
    with scenarios {
  not_kept = "its group, mode and access list can't be kept"
  (trouble, reason): (Str, Str) = each(
    ("not in its group", not_kept),
    ("another user's", "it already exists"),
    ("a disk of its own", "the two are on different disks"),
  )

  with_files(example, () => {
    make_out_with(0o770, staff, user: if trouble == "another user's" { 1001 } else { 1000 })
    main_host().edit_disk(disk => {
      disk.user = 1000
      disk.group = 1000
      if trouble == "a disk of its own" { disk.mount("out") }
    })

    expect run_command("{first_quarter} --out out") == CommandResult {
      exit_code: 3,
      stderr: "can't write out: {reason}. Give --out a new folder inside it\n",
    }

    expect read_file("out/customers/luna.html") is none
    expect mode_and_group("out") == (0o770, staff)
    expect run_command("{first_quarter} --out out/spring").exit_code == 0
    expect mode_and_group("out") == (0o770, staff)
  })
}

test "an empty folder that its owner can't write in is refused" with scenarios {
  with_files(example, () => {
    make_out_with(0o550, staff)
    expect run_command("{first_quarter} --out out") == CommandResult {
      exit_code: 3,
      stderr: "can't write out: its group, mode and access list can't be kept. Give --out a new folder inside it\n",
    }

    expect mode_and_group("out") == (0o550, staff) and page_count() == 0
  })
}

test "whatever fails, there are all of the books or none" with scenarios {
  with_files(example, () => check_all_or_nothing("{first_quarter} --out out"))
}

test "whatever fails, an empty folder gets all of the books or none" with scenarios {
  set_time_limit(120s)
  with_files(example, () => {
    make_out_with(0o751, staff)
    check_all_or_nothing("{first_quarter} --out out")
    expect mode_and_group("out") == (0o751, staff)
  })
}

test "two runs at once never mix their books" with scenarios {
  with_files(example, () => {
    if each(false, true) { make_out_with(0o750, staff) }
    check_concurrent(
      "{first_quarter} --out out",
      "in --from 2027-04-01 --to 2027-06-30 --out out",
      busy: ["busy"],
    )
  })
}
