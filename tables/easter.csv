easter,note
1600-03-23,Julian Easter
1601-04-12,
1602-04-04,
1603-04-24,
1604-04-08,
1605-03-31,
1606-04-20,
1607-04-05,
1608-03-27,
1609-04-16,
1610-04-08,
1611-03-24,
1612-04-12,
1613-04-04,
1614-04-24,
1615-04-09,
1616-03-31,
1617-04-20,
1618-04-05,
1619-03-28,
1620-04-16,
1621-04-01,
1622-04-21,
1623-04-13,
1624-03-28,
1625-04-17,
1626-04-09,
1627-03-25,
1628-04-13,
1629-04-05,
1630-03-28,
1631-04-10,
1632-04-01,
1633-04-21,
1634-04-06,
1635-03-29,
1636-04-17,
1637-04-09,
1638-03-25,
1639-04-14,
1640-04-05,
1641-04-25,
1642-04-10,
1643-04-02,
1644-04-21,
1645-04-06,
1646-03-29,
1647-04-18,
1648-04-02,
1649-03-25,
1650-04-14,
1651-03-30,
1652-04-18,
1653-04-10,
1654-03-26,
1655-04-15,
1656-04-06,
1657-03-29,
1658-04-11,
1659-04-03,
1660-04-22,
1661-04-14,
1662-03-30,
1663-04-19,
1664-04-10,
1665-03-26,
1666-04-15,
1667-04-07,
1668-03-22,
1669-04-11,
1670-04-03,
1671-04-23,
1672-04-07,
1673-03-30,
1674-04-19,
1675-04-04,
1676-03-26,
1677-04-15,
1678-03-31,
1679-04-20,
1680-04-11,
1681-04-03,
1682-04-16,
1683-04-08,
1684-03-30,
1685-04-19,
1686-04-04,
1687-03-27,
1688-04-15,
1689-03-31,
1690-04-20,
1691-04-12,
1692-03-27,
1693-04-16,
1694-04-08,
1695-03-24,
1696-04-12,
1697-04-04,
1698-04-24,
1699-04-09,
1700-04-01,Julian Easter on the Swedish calendar
1701-04-21,
1702-04-06,
1703-03-29,
1704-04-17,
1705-04-02,a week before the Julian Easter
1706-03-25,
1707-04-14,
1708-04-05,
1709-04-18,a week before the Julian Easter
1710-04-10,
1711-03-26,a week before the Julian Easter
1712-04-20,Julian Easter
1713-04-05,
1714-03-28,
1715-04-17,
1716-04-01,
1717-04-21,
1718-04-13,
1719-03-29,
1720-04-17,
1721-04-09,
1722-03-25,
1723-04-14,
1724-04-05,
1725-03-28,
1726-04-10,
1727-04-02,
1728-04-21,
1729-04-06,
1730-03-29,
1731-04-18,
1732-04-09,
1733-03-25,
1734-04-14,
1735-04-06,
1736-04-25,
1737-04-10,
1738-04-02,
1739-04-22,
1740-04-06,astronomical Easter on the Julian calendar
1741-03-22,
1742-03-14,
1743-04-03,
1744-03-18,a week before the Gregorian Easter
1745-04-07,
1746-03-30,
1747-03-22,
1748-04-03,
1749-03-26,
1750-03-18,
1751-03-31,
1752-03-22,
1753-04-22,astronomical Easter on the Gregorian calendar
1754-04-14,
1755-03-30,
1756-04-18,
1757-04-10,
1758-03-26,
1759-04-15,
1760-04-06,
1761-03-22,
1762-04-11,
1763-04-03,
1764-04-22,
1765-04-07,
1766-03-30,
1767-04-19,
1768-04-03,
1769-03-26,
1770-04-15,
1771-03-31,
1772-04-19,
1773-04-11,
1774-04-03,
1775-04-16,
1776-04-07,
1777-03-30,
1778-04-19,
1779-04-04,
1780-03-26,
1781-04-15,
1782-03-31,
1783-04-20,
1784-04-11,
1785-03-27,
1786-04-16,
1787-04-08,
1788-03-23,
1789-04-12,
1790-04-04,
1791-04-24,
1792-04-08,
1793-03-31,
1794-04-20,
1795-04-05,
1796-03-27,
1797-04-16,
1798-04-08,
1799-03-24,
1800-04-13,
1801-04-05,
1802-04-25,a week after the Gregorian Easter
1803-04-10,
1804-04-01,
1805-04-21,a week after the Gregorian Easter
1806-04-06,
1807-03-29,
1808-04-17,
1809-04-02,
1810-04-22,
1811-04-14,
1812-03-29,
1813-04-18,
1814-04-10,
1815-03-26,
1816-04-14,
1817-04-06,
1818-03-29,a week after the Gregorian Easter
1819-04-11,
1820-04-02,
1821-04-22,
1822-04-07,
1823-03-30,
1824-04-18,
1825-04-03,
1826-03-26,
1827-04-15,
1828-04-06,
1829-04-19,
1830-04-11,
1831-04-03,
1832-04-22,
1833-04-07,
1834-03-30,
1835-04-19,
1836-04-03,
1837-03-26,
1838-04-15,
1839-03-31,
1840-04-19,
1841-04-11,
1842-03-27,
1843-04-16,
1844-04-07,Gregorian Easter
1845-03-23,
1846-04-12,
1847-04-04,
1848-04-23,
1849-04-08,
1850-03-31,
1851-04-20,
1852-04-11,
1853-03-27,
1854-04-16,
1855-04-08,
1856-03-23,
1857-04-12,
1858-04-04,
1859-04-24,
1860-04-08,
1861-03-31,
1862-04-20,
1863-04-05,
1864-03-27,
1865-04-16,
1866-04-01,
1867-04-21,
1868-04-12,
1869-03-28,
1870-04-17,
1871-04-09,
1872-03-31,
1873-04-13,
1874-04-05,
1875-03-28,
1876-04-16,
1877-04-01,
1878-04-21,
1879-04-13,
1880-03-28,
1881-04-17,
1882-04-09,
1883-03-25,
1884-04-13,
1885-04-05,
1886-04-25,
1887-04-10,
1888-04-01,
1889-04-21,
1890-04-06,
1891-03-29,
1892-04-17,
1893-04-02,
1894-03-25,
1895-04-14,
1896-04-05,
1897-04-18,
1898-04-10,
1899-04-02,
1900-04-15,
