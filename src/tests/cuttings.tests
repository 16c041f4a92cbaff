// Cuttings, which span an interval, and `preview --boundaries`.
import server/scenarios { run_command, write_file }
import ./helpers/runs { apply, list_rows, run_unchanging }
import ./helpers/wells { with_cuttings }

test "cuttings are refiled by both ends, with their notes, in this correction and the next"
    with scenarios {
  with_cuttings(() => {
    expect run_unchanging("preview w pairs layers --renames").stdout.lines() == [
      "from,to",
      "Chalk/1190-1200m_DC.jpg,Chalk/1192.000-1202.000m_DC.jpg",
      "Chalk/1205m.jpg,Chalk/1208.000m.jpg",
      "Chalk/1200-1210m.jpg,Marl/1202.000-1214.000m~1.jpg",
      "Chalk/1200-1210m.xmp,Marl/1202.000-1214.000m~1.xmp",
      "Chalk/1200m-1210m.jpg,Marl/1202.000-1214.000m~2.jpg",
      "Chalk/A7_1207.5 to 1210m.tif,Marl/A7_1211.000-1214.000m.tif",
      "Chalk/1210m.jpg,Marl/1214.000m.jpg",
      "Marl/1210m to 1220m.jpg,Shale/1214.000-1226.000m.jpg",
    ]
    expect run_command(apply).stdout.lines() == [
      "measured,depth,old layer,new layer,pictures",
      "1200.000-1210.000,1202.000-1214.000,Chalk,Marl,3",
      "1207.500-1210.000,1211.000-1214.000,Chalk,Marl,1",
      "1210.000,1214.000,Chalk,Marl,1",
      "1210.000-1220.000,1214.000-1226.000,Marl,Shale,1",
    ]

    write_file("w/Marl/1214.000m.xmp", "notes")
    write_file("w/Marl/1202.000-1214.000m~2.xmp", "more notes")
    expect run_command("add w").stderr.lines() == [
      "refile: left alone: Marl/1230-1220m.jpg",
      "refile: joins a set: Marl/1202.000-1214.000m~2.xmp, measured at 1200.000-1210.000 m",
      "refile: joins a set: Marl/1214.000m.xmp, measured at 1210.000 m",
      "refile: recorded the measured depth of 2 pictures",
    ]
    expect list_rows() == [
      "1190.000-1200.000,1192.000-1202.000,Chalk/1192.000-1202.000m_DC.jpg",
      "1205.000,1208.000,Chalk/1208.000m.jpg",
      "1200.000-1210.000,1202.000-1214.000,Marl/1202.000-1214.000m~1.jpg",
      "1200.000-1210.000,1202.000-1214.000,Marl/1202.000-1214.000m~1.xmp",
      "1200.000-1210.000,1202.000-1214.000,Marl/1202.000-1214.000m~2.jpg",
      "1200.000-1210.000,1202.000-1214.000,Marl/1202.000-1214.000m~2.xmp",
      "1207.500-1210.000,1211.000-1214.000,Marl/A7_1211.000-1214.000m.tif",
      "1210.000,1214.000,Marl/1214.000m.jpg",
      "1210.000,1214.000,Marl/1214.000m.xmp",
      "1210.000-1220.000,1214.000-1226.000,Shale/1214.000-1226.000m.jpg",
    ]

    write_file("squeezed", "old,new\n1200,1201\n1207,1215\n1220,1215\n")
    expect run_unchanging("preview w squeezed layers --renames").stdout.lines() == [
      "from,to",
      "Chalk/1192.000-1202.000m_DC.jpg,Chalk/1191.000-1201.000m_DC.jpg",
      "Chalk/1208.000m.jpg,Chalk/1211.000m.jpg",
      "Marl/1202.000-1214.000m~1.jpg,Marl/1201.000-1215.000m~1.jpg",
      "Marl/1202.000-1214.000m~1.xmp,Marl/1201.000-1215.000m~1.xmp",
      "Marl/1202.000-1214.000m~2.jpg,Marl/1201.000-1215.000m~2.jpg",
      "Marl/1202.000-1214.000m~2.xmp,Marl/1201.000-1215.000m~2.xmp",
      "Marl/A7_1211.000-1214.000m.tif,Marl/A7_1215.000-1215.000m~1.tif",
      "Marl/1214.000m.jpg,Marl/1215.000m.jpg",
      "Marl/1214.000m.xmp,Marl/1215.000m.xmp",
      "Shale/1214.000-1226.000m.jpg,Marl/1215.000-1215.000m~2.jpg",
    ]
  })
}

test "--boundaries lists each boundary that a sample would cross" with scenarios {
  with_cuttings(() => {
    expect run_unchanging("preview w pairs layers --boundaries").stdout.lines() == [
      "measured,depth,layer,top",
      "1190.000-1200.000,1192.000-1202.000,Chalk,1195.000",
      "1200.000-1210.000,1202.000-1214.000,Marl,1213.000",
      "1207.500-1210.000,1211.000-1214.000,Marl,1213.000",
      "1210.000-1220.000,1214.000-1226.000,Sand,1220.500",
      "1210.000-1220.000,1214.000-1226.000,Shale,1226.000",
    ]
    expect run_unchanging("preview w pairs layers --boundaries --renames").exit_code == 2
  })
}

test "--boundaries is refused whenever a correction is" with scenarios {
  with_cuttings(() => {
    (file, text, reason) = each(
      ("w/Chalk/1-2m.jpg", "", "new: Chalk/1-2m.jpg"),
      ("pairs", "old,new\n1190.001,0\n1200,1200\n", "1190-1200m_DC.jpg would be corrected to a"),
      ("layers", "layer,top\nChalk,1202.001\n", "at 1192.000-1202.000 m, above the first layer"),
      ("w/Shale", "", "w/Shale is in the way"),
    )
    write_file(file, text)
    outcome = run_unchanging("preview w pairs layers --boundaries")
    expect outcome.exit_code == 1 and outcome.stdout == "" and outcome.stderr.contains(reason)
    expect run_unchanging(each(apply, "preview w pairs layers")) == outcome
  })
}
