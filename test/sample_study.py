# What the scripts that use the sample's layers and combinations share.
import os

SAMPLE = os.path.join(os.path.dirname(__file__), "..", "sample")

def command_for(catalog, *options):
    command = [os.environ["PROGRAM"], catalog, f"{SAMPLE}/layers.csv", f"{SAMPLE}/combinations.csv"]
    return command + ["--years", "100", "--reserves", "8000", "--target-percent", "99", *options]
