"""Tries many cases at once, and reports the first that's wrong."""
import concurrent.futures
import sys


def check_all(cases, find_fault, noun, describe=str):
    """Exits if `find_fault` returns any text for a case. Otherwise returns how many there were."""
    cases = list(cases)
    assert cases, f"no {noun} were drawn"
    with concurrent.futures.ThreadPoolExecutor(4) as pool:
        wrong = [(case, fault) for case, fault in zip(cases, pool.map(find_fault, cases)) if fault]
    if wrong:
        case, fault = wrong[0]
        sys.exit(f"{len(wrong)} of {len(cases)} {noun} are wrong.\n\n{describe(case)}\nThis {fault}")
    return len(cases)
