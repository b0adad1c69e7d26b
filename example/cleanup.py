"""Lists the papers that a paper's citations lead to, leaving out retracted ones."""
from records import find_paper, load_papers


def reachable(start, papers, retracted):
    found = []
    todo = [start]
    while todo:
        paper = find_paper(papers, todo.pop(0))
        for doi in paper["cites"]:
            if doi not in retracted and doi not in found:
                found.append(doi)
                todo.append(doi)
    return found


papers = load_papers(8000)
retracted = [f"10.1/{number}" for number in range(5, 8000, 7)]
print("\n".join(reachable("10.1/0", papers, retracted)))
