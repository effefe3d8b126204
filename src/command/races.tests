// Saving while other runs or programs change the folder.
import file_details
import io
import sim
import server/scenarios {
  CommandResult, check_concurrent, main_host, read_file, run_command, write_file,
}
import ./harness {
  make_links_to_new, new_names, notes, refused_as_existing, refused_as_input, revised, show,
  with_tool,
}

test "two runs at once act as if one ran after the other" with scenarios {
  other = each("show --out old --force", "old")
  with_tool(() => check_concurrent("show notes --out old --force", other))
}

test "of two runs at once that save to one new file, only one does" with scenarios {
  set_time_limit(120s)
  (first, second) = (each(new_names), each(new_names))
  with_tool(() => {
    make_links_to_new()
    check_concurrent("show notes --out {first}", "show --out {second}")
  })
}

test "a run with --force gives way while another is saving to a new name" with scenarios {
  set_time_limit(120s)
  (first, second) = (each(new_names), each("new", "to_new"))
  with_tool(() => {
    make_links_to_new()
    check_concurrent("show notes --out {first}", "show --out {second} --force", busy: ["busy"])
  })
}

test "a file that another program makes during the run is kept" with scenarios {
  last_operation = 40
  operation = each(1..=last_operation)
  out = each(new_names)
  with_tool(() => {
    make_links_to_new()
    (result, was_free) = sim.pause_at_file_operation(
      operation,
      1m,
      () => run_command("show notes --out {out}"),
      _ => {
        is_free = read_file("new") is none
        if is_free { write_file("new", "mine") }
        is_free
      },
    )

    if operation == last_operation { expect was_free is none }  // So none was left out.

    if was_free == true {
      expect result == refused_as_existing(out)
      expect read_file("new") == "mine"
    } else {
      expect result.exit_code == 0
      expect read_file("new") == revised
    }
  })
}

// The ways in which `out` can come to lead to an input.
table Detour    | out: Str {
  link          | "new"
  hard_link     | "new"
  linked_folder | "folder/input"
  link_to_copy  | "new"  // An editor has saved the input again, as a new file with the same name.
  link_to_moved | "new"
  moved         | "new"
}

// Returns where the input is afterward.
fn make_detour(detour: Detour) -> Text {
  main_host().run_function(() => match detour {
    :link => file_details.make_symlink("input", "new")
    :hard_link => file_details.make_hard_link("input", "new")
    :linked_folder => {
      io.rename("folder", "old_folder")
      file_details.make_symlink(".", "folder")
    }
    :link_to_copy => {
      io.save("input", io.read("input"))
      file_details.make_symlink("input", "new")
    }
    :link_to_moved => {
      io.rename("input", "moved")
      file_details.make_symlink("moved", "new")
    }
    :moved => io.rename("input", "new")
  })

  match detour {
    :link_to_moved => "moved"
    :moved => "new"
    else => "input"
  }
}

table Input | operands: Str | last_file: Str | text: Str {
  only_list | "input"       | "input"        | show
  cue_list  | "input notes" | "notes"        | show
  edits     | "show input"  | "input"        | notes
}

// Whether this file operation comes before the edits have been applied. A mistake in the last file
// ends a run just there.
fn is_before_saving(operation: Int, command: Str, last_file: Str) -> Bool {
  text = read_file(last_file) else panic("it's an input")
  write_file(last_file, "{text}cue 1 clear 7\n")
  (result, paused) = sim.pause_at_file_operation(operation, 1m, () => run_command(command), _ => 0)
  expect result.exit_code == 1
  write_file(last_file, text)
  paused is not none
}

test "an input is kept, however and whenever --out comes to lead to it" with scenarios {
  set_time_limit(120s)
  last_operation = 40
  operation = each(1..=last_operation)
  (detour, input, force) = (each(Detour.all), each(Input.all), each("", " --force"))
  with_tool(() => {
    write_file("input", input.text)
    main_host().run_function(() => io.make_folders("folder"))
    command = "{input.operands} --out {detour.out}{force}"
    is_early = is_before_saving(operation, command, input.last_file)
    (result, change) = sim.pause_at_file_operation(
      operation,
      1m,
      () => run_command(command),
      _ => if read_file(detour.out) is none { some(make_detour(detour)) } else { none },
    )

    if operation == last_operation { expect change is none }  // So none was left out.

    some(some(place)) = change else {
      expect result.exit_code == 0 and read_file("input") == input.text
      return
    }

    // No check can see a file that's moved to the name in the last instant.
    if not is_early and detour is :moved and force != "" and result.exit_code == 0 { return }

    expect read_file(place) == input.text
    if not is_early { return }

    // If the input was moved before it was read, it's missing.
    missing = CommandResult { exit_code: 2, stderr: "cuesheet: input: no such file or folder\n" }
    expect result == refused_as_input or (place != "input" and result == missing)
  })
}
