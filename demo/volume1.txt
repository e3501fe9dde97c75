Loue is not loue
Which alters when it alteration findes,
Loue alters not with his breefe houres and weekes,
