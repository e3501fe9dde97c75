and, but, his, is, it, the, when, which, with
