"""Lays out the tokens and spans of the scripts' documents, whose words are joined by spaces."""


def tokens_of(words):
    """Returns each word's start and end, in bytes."""
    tokens, at = [], 0
    for word in words:
        tokens.append((at, at + len(word.encode())))
        at = tokens[-1][1] + 1
    return tokens


def groups(tokens, size):
    """Takes the tokens `size` at a time. The last group may have fewer."""
    return [(tokens[i][0], tokens[i : i + size][-1][1]) for i in range(0, len(tokens), size)]


def as_spans(ranges):
    return [{"start": start, "end": end} for start, end in ranges]
