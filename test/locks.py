"""Keeps a project held. A lock on one of its runs stands in for the bulk of a large project."""
import contextlib
import os
import subprocess

from client import id_of, wait_for

PSQL = ["psql", "-qAt", os.environ["DATABASE_URL"]]


@contextlib.contextmanager
def locked(runs):
    """Locks the runs that have these paths, so that no change to one of them can finish."""
    ids = ", ".join(f"'{id_of(run)}'" for run in runs)
    with subprocess.Popen(PSQL, stdin=subprocess.PIPE, stdout=subprocess.PIPE, text=True) as psql:
        lock = f"select count(*) from (select from run where id in ({ids}) for update) found"
        print(f"begin; {lock};", file=psql.stdin, flush=True)
        assert psql.stdout.readline() == f"{len(runs)}\n"
        yield


def wait_until_held(count):
    """Waits until this many changes have come to a run that `locked` has."""
    blocked = """
        select count(*) from pg_stat_activity
        where datname = current_database() and wait_event in ('transactionid', 'tuple')"""
    have_begun = lambda: int(subprocess.check_output([*PSQL, "-c", blocked])) >= count
    wait_for(f"{count} changes to begin", have_begun, within=20)
