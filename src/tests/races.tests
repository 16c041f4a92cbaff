// Other programs, and other runs of this one, at work in the well during a correction.
import server/scenarios { check_concurrent, read_file, remove_file, run_command, write_file }
import ./helpers/disk { files, is_folder }
import ./helpers/runs { apply }
import ./helpers/trouble { during_apply, max_operations }
import ./helpers/wells { as_corrected, as_measured, with_well }

test "two commands at once act as if one ran after the other" with scenarios {
  with_well(() => {
    write_file("flat", "old,new\n10,5\n11,5\n")
    other = each("apply w flat layers", "add w", "forget w", "recover w", "preview w flat layers")
    check_concurrent(apply, other)
  })
}

test "a file that takes a new folder's name meanwhile doesn't leave pictures set aside"
    with scenarios {
  with_well(() => {
    during_apply(each(1..=max_operations), _ => if not is_folder("w/Shale") {
      write_file("w/Shale", "other")
    })

    expect files()
      == if is_folder("w/Shale") { as_corrected } else { as_measured + ["Shale other"] }
  })
}

test "a file that another program saves under a new name meanwhile isn't overwritten"
    with scenarios {
  with_well(() => {
    contested = "w/Shale/0012.000m.jpg"
    during_apply(each(1..=max_operations), _ => if read_file(contested) is none {
      write_file(contested, "other")
      write_file("intruded", "")
    })

    if read_file("intruded") is not none {
      expect read_file(contested) == "other"
      remove_file(contested)
    }

    expect run_command(apply).exit_code == 0 and files() == as_corrected
  })
}

test "a picture that vanishes meanwhile doesn't leave the others set aside" with scenarios {
  with_well(() => {
    last = "w/Marl/0012.000m.jpg"
    during_apply(each(1..=max_operations), _ => if read_file(last) is not none {
      remove_file(last)
    })

    expect files() == as_measured[..2] or files() == as_corrected
  })
}
