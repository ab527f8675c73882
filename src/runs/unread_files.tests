// The warnings of CSV files that are in the data's folder but weren't read.

import file_details
import server/scenarios {
  CommandResult, main_host, read_file, remove_file, run_command, write_file,
}
import system { Disk, Fs }
import unix { FileControl, FileInfo }
import ../main { Files, first_quarter, rows_of, with_files, wrote_one }

const increase = "product,from,list_price\nBEANS,2027-02-01,25.00\n"

test "a misnamed changes.csv gets a warning, and the books are still written" with scenarios {
  with_files(Files {}, () => {
    write_file("in/Changes.csv", increase)
    expect run_command("{first_quarter} --out out") == CommandResult {
      stdout: wrote_one,
      stderr: "warning: the file \"Changes.csv\" wasn't read\n",
    }

    expect rows_of("out/customers/ann.html")
      == ["Black beans BEANS, case of 12 | 1 Jan 2027 – 31 Mar 2027 | 1 or more | 20.00"]
  })
}

test "warnings of unread files come last, and skip hidden files and other folders" with scenarios {
  files = Files {
    catalog: "product,name,category,case_size,cost,list_price\nBEANS,Black beans,cans,12,14.00,20.00",
    changes: "product,from,cost\nBEANS,2027-02-01,20.01\n",
  }

  with_files(files, () => {
    write_file("in/changes (1).csv", increase)
    write_file("in/Old.CSV", "\"not even CSV\n")
    write_file("in/README.txt", "Prices for the quarter\n")
    write_file("in/._catalog.csv", "x\n")
    write_file("in/Past/changes.csv", "product,from,list_price\n")
    expect run_command("{first_quarter} --out out") == CommandResult {
      stdout: wrote_one,
      stderr: """
        warning: ann can buy 1 product below cost
        warning: no deal names the category "cans", given to BEANS
        warning: the file "Old.CSV" wasn't read
        warning: the file "changes (1).csv" wasn't read

        """,
    }
  })
}

test "a folder that can't be listed still gets its books" with scenarios {
  with_files(Files {}, () => {
    write_file("in/Changes.csv", increase)
    main_host().edit_disk(disk => with Fs, Disk, FileInfo, FileControl = edit disk {
      file_details.chmod("in", 0o300) catch e { panic("{e}") }
    })

    expect run_command("{first_quarter} --out out") == CommandResult {
      stdout: wrote_one,
      stderr: "warning: can't look for files that weren't read: in: access is denied\n",
    }

    expect read_file("out/customers/ann.html") is not none
  })
}

test "a run that fails warns of no files" with scenarios {
  with_files(Files {}, () => {
    write_file("in/Changes.csv", increase)
    expect run_command("{first_quarter} --out in").stderr
      == "can't write in: it already exists. --out has to be a new or empty folder\n"
  })
}

type Stem = changes | catalog | discounts | notes
type Capitals = lower | upper | first

data Misnaming { stem: Stem, capitals: Capitals, is_copy: Bool, has_upper_ending: Bool }

fn Misnaming.name(self) -> Text {
  stem: Text = match @capitals {
    :lower => @stem.name
    :upper => @stem.name.upper_ascii()
    :first => @stem.name[..1].upper_ascii() + @stem.name[1..]
  }

  "{stem}{if @is_copy { " copy" } else { "" }}.{if @has_upper_ending { "CSV" } else { "csv" }}"
}

// A file counts as read if spoiling it stops a run.
test "each CSV file is either read or warned of, and never both" (
  file: Misnaming,
  ignores_case: Bool,
) with scenarios {
  name = file.name()
  with_files(Files {}, () => {
    main_host().edit_disk(disk => { disk.ignores_case = ignores_case })
    usual = "in/{name.lower_ascii()}"
    text = read_file(usual) else increase
    if ignores_case { remove_file(usual) }
    write_file("in/{name}", text)

    found = run_command("{first_quarter} --out out")
    write_file("in/{name}", "\"not CSV")
    was_read = run_command("{first_quarter} --out spoiled").exit_code == 1
    warning: Text = if was_read { "" } else { "warning: the file \"{name}\" wasn't read\n" }
    expect found == CommandResult { stdout: wrote_one, stderr: warning }
  })
}
