# Makes new projects that have only added the package, as README.md tells a user to.

import contextlib
import pathlib
import re
import subprocess
import tempfile

PACKAGE = pathlib.Path(__file__).resolve().parent.parent


class Project:
    def __init__(self, folder):
        self.folder = pathlib.Path(folder)

    def run(self, *command):
        """Returns whether the command succeeded, and all that it printed."""
        run = subprocess.run(
            command, cwd=self.folder, stdout=subprocess.PIPE, stderr=subprocess.STDOUT, text=True
        )
        return run.returncode == 0, run.stdout

    def must_run(self, *command):
        succeeded, printed = self.run(*command)
        if not succeeded:
            raise SystemExit(f"`{' '.join(command)}` failed:\n{printed}")
        return printed


@contextlib.contextmanager
def new_project(source):
    """Gives a Project that has this as its main program."""
    with tempfile.TemporaryDirectory() as folder:
        project = Project(folder)
        project.must_run("stet", "new", ".", "tool", "empty")
        project.must_run("stet", "add", str(PACKAGE), "kiln/arraylets")
        (project.folder / "src/main.stet").write_text(source)
        yield project


def warnings_in(printed):
    return re.findall(r"^\S+ warning: [a-z-]+", printed, re.MULTILINE)


def errors_in(printed):
    return re.findall(r": error: ([a-z-]+):", printed)
