#!/usr/bin/env python3
"""A sample drafting check: the passage has to stay a sentence, with no word doubled."""
import json
import sys

proposed = json.load(sys.stdin)["proposed"]
words = proposed.split()
if proposed and not proposed.endswith("."):
    print("failed: the passage wouldn't end with a period")
elif any(first == second for first, second in zip(words, words[1:])):
    print("failed: a word would be doubled")
else:
    print("passed")
