"""Prints the sample records with their times moved, so that the present is 40 minutes into them."""
import csv
import pathlib
import sys
from datetime import datetime, timedelta

with open(pathlib.Path(__file__).with_name("harbor-arrivals.csv"), newline="") as file:
    header, *records = csv.reader(file)

first = datetime.fromisoformat(records[0][0])
start = datetime.now().astimezone().replace(microsecond=0) - timedelta(minutes=40)
output = csv.writer(sys.stdout, lineterminator="\n")
output.writerow(header)
for time, *rest in records:
    output.writerow([(start + (datetime.fromisoformat(time) - first)).isoformat(), *rest])
