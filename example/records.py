def load_papers(count):
    """Makes up some records. Each DOI is there twice, and the first record is the right one."""
    papers = []
    for number in range(2 * count):
        cites = [f"10.1/{(number * step + step) // 2 % count}" for step in (3, 5, 11, 17)]
        papers.append({"doi": f"10.1/{number % count}", "cites": cites})
    return papers


def find_paper(papers, doi):
    for paper in papers:
        if paper["doi"] == doi:
            return paper
