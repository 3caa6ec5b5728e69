"""Runs the built program and holds it to its budget, for large.py and large_compare.py."""
import os
import subprocess


def run_within(folder, budget_mib, arguments, files, piped=None):
    """Checks the run's peak memory, and that it leaves its files as they were and no temporary one.

    `files` has the bytes of each path in `folder`, and `piped` goes to standard input.
    """
    os.makedirs(f"{folder}/temp")
    for path, contents in files.items():
        with open(path, "wb") as file:
            file.write(contents)
    run = subprocess.run(
        ["/usr/bin/time", "-qf", "%M", "-o", f"{folder}/peak"]
        + [os.environ["PROGRAM"], "-m", f"{budget_mib}M", *arguments],
        input=piped,
        capture_output=True,
        env={**os.environ, "TMPDIR": os.path.abspath(f"{folder}/temp")},
    )
    for path, contents in files.items():
        assert open(path, "rb").read() == contents, f"{path} has changed"
        os.remove(path)
    peak_kib = int(open(f"{folder}/peak").read())
    assert peak_kib <= budget_mib * 1024, f"{folder}: took {peak_kib} KiB"
    assert os.listdir(f"{folder}/temp") == []
    print(f"{folder}: {peak_kib} KiB")
    return run
