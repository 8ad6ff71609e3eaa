# Runs the built program, $PROGRAM, for the Python scripts here.
import os
import resource
import subprocess
from dataclasses import dataclass
from pathlib import Path


@dataclass
class Run:
    stdout: str
    stderr: str
    user_seconds: float
    cpu_seconds: float  # includes the time spent in the kernel


# Checks the exit code. The program is killed if it uses `max_cpu_seconds`.
def gaiji(command, exit_code=0, max_cpu_seconds=None):
    def limit_cpu():
        if max_cpu_seconds is not None:
            resource.setrlimit(resource.RLIMIT_CPU, (max_cpu_seconds, max_cpu_seconds))

    before = resource.getrusage(resource.RUSAGE_CHILDREN)
    run = subprocess.run([os.environ["PROGRAM"], *command.split()], capture_output=True, preexec_fn=limit_cpu)
    after = resource.getrusage(resource.RUSAGE_CHILDREN)

    user_seconds = after.ru_utime - before.ru_utime
    cpu_seconds = user_seconds + after.ru_stime - before.ru_stime
    stdout, stderr = run.stdout.decode(), run.stderr.decode()
    assert run.returncode == exit_code, f"{command}: ended with {run.returncode} after {cpu_seconds:.1f} s of CPU\n{stderr}"
    return Run(stdout, stderr, user_seconds, cpu_seconds)


def build(text, path):
    Path("source.txt").write_bytes(text.encode())
    gaiji(f"build source.txt -o {path}")
