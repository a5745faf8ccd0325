<?xml version="1.0" encoding="UTF-8"?>
<FeatureCollection xmlns="urn:example:county" xmlns:gml="http://www.opengis.net/gml/3.2">
  <featureMember><Parcel gml:id="parcel.101"><PIN>101</PIN><shape><gml:Polygon srsName="EPSG:2272">
    <gml:exterior><gml:LinearRing><gml:posList>2350000 260000 2351320 260000 2351320 261320 2350000 261320 2350000 260000</gml:posList></gml:LinearRing></gml:exterior>
  </gml:Polygon></shape></Parcel></featureMember>
  <featureMember><Parcel gml:id="parcel.102"><PIN>102</PIN><shape><gml:Polygon srsName="EPSG:2272">
    <gml:exterior><gml:LinearRing><gml:posList>2350000 261320 2351320 261320 2351320 262640 2350000 262640 2350000 261320</gml:posList></gml:LinearRing></gml:exterior>
  </gml:Polygon></shape></Parcel></featureMember>
  <featureMember><Parcel gml:id="parcel.103"><PIN>103</PIN><shape><gml:Polygon srsName="EPSG:2272">
    <gml:exterior><gml:LinearRing><gml:posList>2352640 260300 2353960 260300 2353960 262000 2353140 262000 2352640 260300</gml:posList></gml:LinearRing></gml:exterior>
  </gml:Polygon></shape></Parcel></featureMember>
  <featureMember><Parcel gml:id="parcel.201"><PIN>201</PIN><shape><gml:Polygon srsName="EPSG:2272">
    <gml:exterior><gml:LinearRing><gml:posList>2351320 260000 2352551.7647 260000 2352992.9412 261500 2351320 261500 2351320 260000</gml:posList></gml:LinearRing></gml:exterior>
    <gml:interior><gml:LinearRing><gml:posList>2351600 260200 2351800 260200 2351800 260400 2351600 260400 2351600 260200</gml:posList></gml:LinearRing></gml:interior>
  </gml:Polygon></shape></Parcel></featureMember>
  <featureMember><Parcel gml:id="parcel.202"><PIN>202</PIN><shape><gml:Polygon srsName="EPSG:2272">
    <gml:exterior><gml:LinearRing><gml:posList>2348680 262640 2350000 262640 2350000 263960 2348680 263960 2348680 262640</gml:posList></gml:LinearRing></gml:exterior>
  </gml:Polygon></shape></Parcel></featureMember>
  <featureMember><Parcel gml:id="parcel.203"><PIN>203</PIN><shape><gml:Polygon srsName="EPSG:2272">
    <gml:exterior><gml:LinearRing><gml:posList>2349100 260000 2350000 260000 2350000 260660 2349100 260660 2349100 260000</gml:posList></gml:LinearRing></gml:exterior>
  </gml:Polygon></shape></Parcel></featureMember>
  <featureMember><Parcel gml:id="parcel.204"><PIN>204</PIN><shape><gml:Polygon srsName="EPSG:2272">
    <gml:exterior><gml:LinearRing><gml:posList>2349100 259300 2350000 259300 2350000 260000 2349100 260000 2349100 259300</gml:posList></gml:LinearRing></gml:exterior>
  </gml:Polygon></shape></Parcel></featureMember>
  <featureMember><Parcel gml:id="parcel.205"><PIN>205</PIN><shape><gml:Polygon srsName="EPSG:2272">
    <gml:exterior><gml:LinearRing><gml:posList>2355000 260000 2356000 261000 2356000 260000 2355000 261000 2355000 260000</gml:posList></gml:LinearRing></gml:exterior>
  </gml:Polygon></shape></Parcel></featureMember>
  <featureMember><Parcel gml:id="parcel.301"><PIN>301</PIN><shape><gml:Polygon srsName="EPSG:2272">
    <gml:exterior><gml:LinearRing><gml:posList>2351320 259300 2352500 259300 2352500 260000 2351320 260000 2351320 259300</gml:posList></gml:LinearRing></gml:exterior>
  </gml:Polygon></shape></Parcel></featureMember>
</FeatureCollection>
