"""Plans a festival with the built program, $PROGRAM, and checks the rules in NOTES.md against
nothing but the files that it writes. The scripts audit_*.py choose the festivals, and each of
check_*.py checks some of the rules."""
import os
import shutil
import subprocess
from pathlib import Path

import check_changes
import check_papers
import check_settings
import check_warning
from installation import Installation


def audit(site, try_dropping=True, earlier=None, is_only_renamed=False):
    """`earlier` is what the last audit returned, if this plan is to be a change to that one."""
    Path("site").write_text(site.text())
    command = [os.environ["PROGRAM"], "site", "--out", "plan"]
    if earlier:
        shutil.rmtree("earlier", ignore_errors=True)
        shutil.copytree("plan", "earlier")
        command += ["--from", "earlier"]
    report = subprocess.run(command, check=True, stdout=subprocess.PIPE, text=True).stdout
    built = Installation(site)
    main, lost = check_settings.audit(built, try_dropping)
    changes, warned = None, []
    if earlier:
        changes = check_changes.audit(earlier, built)
        warned = check_warning.audit(earlier, built, changes, report)
    if is_only_renamed:
        check_changes.audit_only_renamed(changes)
    check_papers.audit(built, check_papers.Findings(main, lost, changes, warned), report)
    return built
