"""A slow model of the rules in NOTES.md, which large.py compares the program with."""
import collections


def model_endings(runs):
    """Yields the key, the number of packets and the reason of each record, in order.

    Each of `runs` is its packets, its table size and its two timeouts.
    """
    flows = collections.OrderedDict()  # The times of each open flow, least recently seen first.

    def end(key, reason):
        return key, len(flows.pop(key)), reason

    for packets, slots, idle, active in runs:
        while len(flows) > slots:
            yield end(next(iter(flows)), "evicted")
        for key, time, _ in packets:
            while flows:
                due = next(iter(flows))
                if max(flows[due]) > time:  # A flow from the future keeps no other waiting.
                    due = min(flows, key=lambda other: max(flows[other]))
                if time - max(flows[due]) <= idle:
                    break
                yield end(due, "idle")
            if key in flows:
                first, last = min(flows[key]), max(flows[key])
                if not first - idle <= time <= last + idle:
                    yield end(key, "idle")
                elif not last - active <= time <= first + active:
                    yield end(key, "active")
            elif len(flows) == slots:
                yield end(next(iter(flows)), "evicted")
            flows.setdefault(key, []).append(time)
            flows.move_to_end(key)
    for key in list(flows):
        yield end(key, "end")
