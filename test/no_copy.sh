#!/bin/sh
# The proofs are about one job, and a copy of it would fire the same dots again.
set -e
mkdir -p tmp
trap 'rm -f tmp/copier.stet' EXIT
cat > tmp/copier.stet <<END
import ../wanderprint { Job }

pub fn twin(job: Job) -> Job { copy job }
END
if report=$(stet check tmp/copier.stet 2>&1); then echo "a Job was copied"; exit 1; fi
echo "$report"
echo "$report" | grep -q 'copier.stet:3:.*unique'
