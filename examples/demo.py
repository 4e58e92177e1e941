"""A client that makes up six seasons of a mill drive, in which one gear is wearing out.

    python3 examples/demo.py HOST:PORT TOKEN
"""
import json
import math
import random
import socket
import struct
import sys

STAGES = [(23, 97), (19, 83), (21, 104)]
SAMPLE_RATE = 4096
SECONDS = 30


class Client:
    def __init__(self, address, token):
        host, port = address.rsplit(":", 1)
        self.stream = socket.create_connection((host, int(port))).makefile("rwb")
        self.call("sign_in", token=token)

    def call(self, name, samples=(), **fields):
        """Makes one call, and returns the messages that came before its `done`."""
        if samples:
            fields["samples"] = len(samples)
        self.stream.write(json.dumps({"call": name, **fields}).encode() + b"\n")
        self.stream.write(struct.pack(f"<{len(samples)}f", *samples))
        self.stream.flush()

        messages = []
        for line in self.stream:
            message = json.loads(line)
            if message["type"] == "done":
                return messages
            if message["type"] == "error":
                raise RuntimeError(message["message"])
            messages.append(message)
        raise ConnectionError("the answer was cut short")


def vibration(rpm, wear):
    """The motor and the meshes always hum. Wear in stage 2's driven gear adds sidebands."""
    shafts, meshes = [rpm / 60], []
    for driver, driven in STAGES:
        meshes.append(shafts[-1] * driver)
        shafts.append(meshes[-1] / driven)

    waves = [(shafts[0], 0.2), (meshes[1] - shafts[2], wear), (meshes[1] + shafts[2], wear)]
    waves += [(hertz, 0.5) for hertz in meshes]
    noise = random.Random(rpm)
    return [
        noise.gauss(0, 0.1)
        + sum(size * math.sin(math.tau * hertz * at / SAMPLE_RATE) for hertz, size in waves)
        for at in range(SECONDS * SAMPLE_RATE)
    ]


def show(title, messages):
    print(f"\n# {title}")
    for message in messages:
        print(json.dumps(message))


def main(address, token):
    client = Client(address, token)
    stages = [{"driver": driver, "driven": driven} for driver, driven in STAGES]
    show("The train", client.call("describe", gearbox="demo", stages=stages))

    for season, wear in enumerate([0.05, 0.05, 0.06, 0.15, 0.3, 0.7]):
        capture = {"gearbox": "demo", "rpm": 1475 + 2 * season, "sample_rate": SAMPLE_RATE}
        samples = vibration(capture["rpm"], wear)
        client.call("record", samples, taken=f"{2021 + season}-11-20T08:00:00Z", **capture)

    show("Two seconds of the last season", client.call("check", samples[: 2 * SAMPLE_RATE], **capture))
    show("All of that recording", client.call("check", samples, **capture))
    show("What is getting worse", client.call("compare", gearbox="demo"))


if __name__ == "__main__":
    if len(sys.argv) != 3:
        sys.exit(__doc__)
    main(*sys.argv[1:])
