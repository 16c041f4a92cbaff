#!/usr/bin/env python3
"""Runs the built program on a real disk: odd files, links, a large well, and a kill in mid-move."""
import os
import subprocess
import time
from pathlib import Path

PROGRAM = os.environ["PROGRAM"]


def refile(*arguments):
    run = subprocess.run([PROGRAM, *arguments], capture_output=True)
    assert run.returncode == 0, run.stderr
    return run.stdout.decode()


def refusal(*arguments):
    run = subprocess.run([PROGRAM, *arguments], capture_output=True)
    assert run.returncode == 1, run.stderr
    return run.stderr.decode()


def write(path, text):
    Path(path).parent.mkdir(parents=True, exist_ok=True)
    Path(path).write_text(text)


def contents(well):
    return {str(path.relative_to(well)): path.read_text() for path in Path(well).glob("*/*")}


def odd_files_are_kept_as_they_are():
    not_utf8 = os.fsdecode(b"\xf8")
    write(f"odd/A/1m_{not_utf8}.jpg", "latin")
    write("odd/A/2m.jpg", "linked")
    os.link("odd/A/2m.jpg", "odd/A/3m.jpg")
    write("outside/4m.jpg", "outside")
    os.symlink("../../outside/4m.jpg", "odd/A/4m.jpg")
    os.chmod("odd/A/2m.jpg", 0o440)
    before = os.stat("odd/A/2m.jpg")
    write("pairs", "old,new\n1,2\n")
    write("layers", "layer,top\nB,0\n")

    refile("add", "odd")
    refile("apply", "odd", "pairs", "layers")
    refile("apply", "odd", "pairs", "layers")
    assert contents("odd") == {
        f"B/0002.000m_{not_utf8}.jpg": "latin",
        "B/0003.000m.jpg": "linked",
        "B/0004.000m.jpg": "linked",
        "A/4m.jpg": "outside",
    }
    after = os.stat("odd/B/0003.000m.jpg")
    for field in ["st_ino", "st_mode", "st_mtime_ns"]:
        assert getattr(after, field) == getattr(before, field)


def a_link_keeps_its_pictures_records():
    write("linked/Marl/1220m.jpg", "picture")
    write("pairs", "old,new\n1200,1202\n1220,1226\n")
    write("layers", "layer,top\nChalk,1100\nMarl,1213\n")
    refile("add", "linked")
    refile("apply", "linked", "pairs", "layers")

    for path in ["Marl", "Marl/1226.000m.jpg"]:
        for target in ["elsewhere", "nowhere"]:
            os.rename(f"linked/{path}", "elsewhere")
            os.symlink(os.path.abspath(target), f"linked/{path}")
            assert f"now a link: {path}\n" in refusal("forget", "linked")
            os.remove(f"linked/{path}")
            os.rename("elsewhere", f"linked/{path}")

    os.rename("linked/Marl", "elsewhere")
    os.symlink(os.path.abspath("elsewhere"), "linked/Marlstone")
    assert "now a link: Marlstone\n" in refusal("forget", "linked")
    os.remove("linked/Marlstone")
    os.rename("elsewhere", "linked/Marlstone")

    refile("add", "linked")
    refile("apply", "linked", "pairs", "layers")
    assert contents("linked") == {"Marl/1226.000m.jpg": "picture"}


def folders_are_matched_by_their_bytes_even_if_they_are_not_utf8():
    write("copied/A/1m.jpg", "picture")
    refile("add", "copied")
    os.rename("copied/A", os.fsdecode(b"copied/\x80"))
    write("copied/Å/1m.jpg", "copy")
    assert "new: Å/1m.jpg\n" in refusal("preview", "copied", "pairs", "layers")


def a_large_well_survives_a_kill():
    count = 50_000

    def shifted(meters):
        cores = {f"L{(i + meters) // 1000}/{i + meters:05}.000m.jpg": str(i) for i in range(count)}
        cuttings = {
            f"L{(i + meters) // 1000}/{i + meters - 9:05}.000-{i + meters:05}.000m.jpg": f"to {i}"
            for i in range(9, count, 10)
        }
        return cores | cuttings

    for path, text in shifted(0).items():
        write(f"large/{path}", text)
    write("pairs", "old,new\n" + "".join(f"{i},{i + 1}\n" for i in range(count)))
    write("layers", "layer,top\n" + "".join(f"L{i},{i * 1000}\n" for i in range(51)))
    refile("add", "large")

    tops = range(1000, count + 1, 1000)
    crossing = {top: f"{top - 10}.000-{top - 1}.000,{top - 9}.000-{top}.000" for top in tops}
    assert refile("preview", "large", "pairs", "layers", "--boundaries").splitlines()[1:] == [
        f"{crossing[top]},L{top // 1000},{top}.000" for top in tops
    ]

    command = [PROGRAM, "apply", "large", "pairs", "layers"]
    with subprocess.Popen(command, stdout=subprocess.PIPE) as run:
        while run.poll() is None and not os.path.exists("large/.refile-holding/1000"):
            time.sleep(0.001)
        run.kill()
        printed = run.stdout.read().decode()

    printed += refile("apply", "large", "pairs", "layers")
    assert contents("large") == shifted(1)
    assert set(printed.splitlines()) == {"measured,depth,old layer,new layer,pictures"} | {
        f"{i * 1000 - 1}.000,{i * 1000}.000,L{i - 1},L{i},1" for i in range(1, 51)
    } | {f"{crossing[top]},L{top // 1000 - 1},L{top // 1000},1" for top in tops}

    def crops(meters):
        cropped = {path: text for path, text in shifted(meters).items() if text.endswith("9")}
        return {path.replace(".jpg", "_crop.jpg"): text for path, text in cropped.items()}

    for path, text in crops(1).items():
        write(f"large/{path}", text)
    refile("add", "large", "--corrected")
    for layer in os.listdir("large"):
        if os.path.isdir(f"large/{layer}"):
            os.rename(f"large/{layer}", f"large/{layer} old")
    refile("forget", "large")
    write("pairs", "old,new\n0,2\n")
    refile("apply", "large", "pairs", "layers")
    assert contents("large") == shifted(2) | crops(2)


odd_files_are_kept_as_they_are()
a_link_keeps_its_pictures_records()
folders_are_matched_by_their_bytes_even_if_they_are_not_utf8()
a_large_well_survives_a_kill()
