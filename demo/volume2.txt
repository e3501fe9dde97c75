Love looks not with the eyes, but with the mind,
